type Position = Int where 0 <= it < 8
type Change = add | add_three | close(Position) | limit_to(Position)

test "vacancies open, close and are cancelled as in a plain list" (changes: List<Change>) {
  var vacancies = Vacancies(), plain = List<Size>(), deaths = 0
  for change in changes {
    match change {
      :add | :add_three => for _ in 0..(if change is :add { 1 } else { 3 }) {
        // Containers needn't die in the order that they were placed.
        vacancies.add(deaths ^ 5)
        plain.push(deaths ^ 5)
        deaths += 1
      }
      :close(position) => {
        index = plain.get(position) else position
        vacancies.close(index)
        plain.retain(other => other != index)
      }
      :limit_to(missing) => {
        vacancies.limit_to(missing)
        plain.truncate(missing)
      }
    }

    expect vacancies.size == plain.size and vacancies.oldest() == plain.first()
    for index in 0..deaths + 8 { expect vacancies.has(index) == plain.has(index) }
  }
}
