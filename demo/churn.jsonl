{"at":"2027-01-08T08:00:00Z","event":"limit","machine":"node-a","memory":"8Gi"}
{"at":"2027-01-08T08:00:00Z","event":"limit","machine":"node-b","memory":"8Gi"}
{"at":"2027-01-08T08:00:00Z","event":"limit","machine":"node-c","memory":"8Gi"}
{"at":"2027-01-08T08:00:00Z","event":"limit","machine":"node-d","memory":"8Gi"}
{"at":"2027-01-08T08:00:00Z","event":"scale","service":"api","replicas":2}
{"at":"2027-01-08T08:00:00Z","event":"scale","service":"cache","replicas":1}
{"at":"2027-01-08T08:00:00Z","event":"scale","service":"indexer","replicas":1}
{"at":"2027-01-08T08:00:00Z","event":"scale","service":"mailer","replicas":1}
{"at":"2027-01-08T08:00:00Z","event":"scale","service":"web","replicas":2}
{"at":"2027-01-08T08:00:00Z","event":"place","container":"indexer-1","service":"indexer","machine":"node-a","memory":"2Gi"}
{"at":"2027-01-08T08:00:00Z","event":"place","container":"api-1","service":"api","machine":"node-a","memory":"2Gi"}
{"at":"2027-01-08T08:00:00Z","event":"place","container":"cache-1","service":"cache","machine":"node-b","memory":"4Gi"}
{"at":"2027-01-08T08:00:00Z","event":"place","container":"web-1","service":"web","machine":"node-b","memory":"1Gi"}
{"at":"2027-01-08T08:00:00Z","event":"place","container":"api-2","service":"api","machine":"node-c","memory":"2Gi"}
{"at":"2027-01-08T08:00:00Z","event":"place","container":"mailer-1","service":"mailer","machine":"node-c","memory":"3Gi"}
{"at":"2027-01-08T08:00:00Z","event":"place","container":"web-2","service":"web","machine":"node-d","memory":"1Gi"}
{"at":"2027-01-08T09:00:00Z","event":"place","container":"web-3","service":"web","machine":"node-d","memory":"1Gi"}
{"at":"2027-01-08T09:00:30Z","event":"kill","container":"web-2","reason":"upgrade"}
{"at":"2027-01-08T09:01:00Z","event":"place","container":"web-4","service":"web","machine":"node-b","memory":"1Gi"}
{"at":"2027-01-08T09:01:30Z","event":"kill","container":"web-1","reason":"upgrade"}
{"at":"2027-01-08T09:40:00Z","event":"sample","container":"indexer-1","memory":"4Gi"}
{"at":"2027-01-08T10:00:00Z","event":"sample","container":"indexer-1","memory":"6.5Gi"}
{"at":"2027-01-08T10:00:20Z","event":"kill","container":"indexer-1","reason":"evicted"}
{"at":"2027-01-08T10:01:00Z","event":"place","container":"indexer-2","service":"indexer","machine":"node-b","memory":"2Gi"}
{"at":"2027-01-08T10:09:00Z","event":"sample","container":"indexer-2","memory":"4Gi"}
{"at":"2027-01-08T10:09:10Z","event":"kill","container":"cache-1","reason":"evicted"}
{"at":"2027-01-08T10:11:00Z","event":"place","container":"cache-2","service":"cache","machine":"node-c","memory":"4Gi"}
{"at":"2027-01-08T10:11:05Z","event":"kill","container":"api-2","reason":"evicted"}
{"at":"2027-01-08T10:11:30Z","event":"place","container":"api-3","service":"api","machine":"node-a","memory":"2Gi"}
{"at":"2027-01-08T10:30:00Z","event":"scale","service":"web","replicas":1}
{"at":"2027-01-08T10:30:05Z","event":"kill","container":"web-4","reason":"scale_down"}
