// A slow model of the rules, which keeps a full picture of the cluster after every event. It calls
// none of the program's code. The other files in this folder each work out one kind of finding, and
// the tests in ../random compare the program with them.
import ./causes { Ouster, evictions_of }
import ./pictures { Picture, pictures_of }
import ./timeline { Timeline }

// A picture has the same position as the event that led to it.
pub data World { log: Timeline, pictures: List<Picture>, evictions: List<Ouster> }

pub fn World.new(log: Timeline) -> World {
  pictures = pictures_of(log)
  World { log, pictures, evictions: evictions_of(log, pictures) }
}

// Returns the picture after all of that minute's events.
pub fn World.after(self, minute: Int) -> read Picture {
  @pictures.last_where(picture => picture.minute == minute) else panic("every minute has an event")
}
