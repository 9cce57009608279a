import server/scenarios { anonymous }
import ./scenes { auditor, entries_in, refusal, releases_with, with_north_and_south, with_release }

test "a list refuses a parameter that it doesn't take" with scenarios {
  with_release((north, released) => {
    refused: List<(Text, Text)> = [
      ("/releases?btach=9999", "btach"),
      ("/releases?windrow=south", "windrow"),
      ("/history?batch=4", "batch"),
      ("/windrows?limt=1", "limt"),
      ("/windrows/north/history?day=1", "day"),
      ("/releases/{released}/batches?x=1", "x"),
      ("/releases?standing=sound&Recalled", "Recalled"),
    ]

    for (path, field) in refused {
      reply = auditor().get(path)
      expect refusal(reply) == "400 unknown_name" and reply.text_at("field") == field
      expect anonymous().get(path).status() == 401
    }

    expect releases_with("standing=sound&recalled=false&batch={north.batch}&limit=1") == [released]
  })
}

// Every list, with the names that it takes besides `from` and `limit`.
table Listing     | path: Str                  | filters: Str {
  releases        | "/releases"                | "standing recalled batch"
  batches         | "/releases/:entry/batches" | ""
  windrows        | "/windrows"                | ""
  history         | "/history"                 | ""
  windrow_history | "/windrows/north/history"  | ""
}

// These are names that some list takes, each with a good value.
table Known | value: Str {
  from      | ""
  limit     | "1"
  standing  | "sound"
  recalled  | "false"
  batch     | "3"
}

type Name = Text where 1 <= it.size <= 20
type Parameter = known(Known) | other(Name, value: Text)
type Parameters = List<Parameter> where it.size <= 4

fn Parameter.pair(self) -> (Text, Text) {
  match self {
    :known(known) => (known.name, known.value)
    :other(name, value) => (name, value.first_bytes(20))
  }
}

fn Listing.takes(self, name: Str) -> Bool { name is "from" | "limit" or @filters.words().has(name) }

test "no list is given as if a parameter hadn't been sent" (parameters: Parameters) with scenarios {
  // A name that's sent twice, or a known one with a bad value, is refused for that.
  var sent = Map<Text, Text>()
  for (name, value) in parameters.map(parameter => parameter.pair()) {
    sent[name] = Known.from_name(name)?.value else value
  }

  query = sent.map((name, value) => "{name.percent_encode()}={value.percent_encode()}").join("&")
  with_release((north, released) => {
    expect Known.batch.value == "{north.batch}"
    for listing in Listing.all {
      reply = auditor().get("{listing.path.replace(":entry", "{released}")}?{query}")
      if sent.keys().first_where(name => not listing.takes(name)) is some(unknown) {
        expect reply.status() == 400 and reply.text_at("error") == "unknown_name"
        expect reply.text_at("field") == unknown
      } else {
        expect reply.status() == 200
      }
    }
  })
}

test "a bad value is refused before an unknown parameter, and that before a 404" with scenarios {
  with_north_and_south((_, _) => {
    for (path, code, field) in [
      ("/releases/9999/batches?x=1", "unknown_name", "x"),
      ("/releases?x=1&limit=0", "bad_request", "limit"),
      ("/history?limit=201", "bad_request", "limit"),
      ("/releases?standing=sound&standing=in_doubt", "bad_request", "standing"),
    ] {
      reply = auditor().get(path)
      expect refusal(reply) == "400 {code}" and reply.text_at("field") == field
    }
  })
}

test "other routes ignore their query, and a list ignores a cursor that isn't its own"
    with scenarios {
  with_north_and_south((_, _) => {
    expect auditor().get("/windrows/north?x=1").status() == 200
    expect entries_in(auditor().get("/history?from=5&limit=2"), "entries") == [1, 2]
  })
}
