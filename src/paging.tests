import server/scenarios { anonymous }
import ./scenes { auditor, refusal, releases_with, with_release }

test "a list refuses a parameter that it doesn't take" with scenarios {
  with_release((batch, released) => {
    refused: List<(Text, Text)> = [
      ("/releases?btach=9999", "btach"),
      ("/releases?windrow=south", "windrow"),
      ("/history?batch=4", "batch"),
      ("/windrows?limt=1", "limt"),
      ("/windrows/north/history?day=1", "day"),
      ("/releases/{released}/batches?x=1", "x"),
      ("/releases?standing=sound&Recalled", "Recalled"),
    ]

    for (path, field) in refused {
      reply = auditor().get(path)
      expect refusal(reply) == "400 unknown_name" and reply.text_at("field") == field
      expect anonymous().get(path).status() == 401
    }

    expect releases_with("standing=sound&recalled=false&batch={batch}&limit=1") == [released]
  })
}
