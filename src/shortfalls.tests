import server/scenarios
import ./scenes {
  add_batch, add_loss, available, batches_in, entry_of, is_short_at, merge, now_in, refusal,
  release, releases_with, reweigh, send_recall, send_restoration, standing_of, void,
  with_north_and_south,
}

// Sanitized "north" goes into raw "south", which loses all 200 kg and gets 300 kg of raw waste. The
// scene gets the entries of north's batch, the merge and the loss.
fn with_merge_lost(scene: fn(Int, Int, Int)) {
  with_north_and_south((north, _) => {
    merged = merge(from: "north", into: "south").int_at("entry")
    loss = add_loss("south", 200).int_at("entry")
    expect add_batch("south", 300).status() == 201
    scene(north.batch, merged, loss)
  })
}

test "a merge whose mass has gone isn't undone by striking out the loss for a while"
    with scenarios {
  with_merge_lost((_, merged, loss) => {
    expect void(loss).status() == 201 and void(merged).status() == 201
    expect is_short_at(send_restoration(loss), "south", loss) and available("south") == 400
    expect send_restoration(merged).status() == 201 and send_restoration(loss).status() == 201
    expect available("south") == 300
  })
}

test "a merge whose mass has gone isn't undone by lowering the loss for a while" with scenarios {
  with_merge_lost((batch, merged, loss) => {
    expect is_short_at(reweigh(batch, 99), "south", loss)
    expect is_short_at(void(merged), "south", loss)
    expect reweigh(loss, 1).status() == 201 and void(merged).status() == 201
    expect is_short_at(reweigh(loss, 101), "south", loss)
    expect reweigh(loss, 100).status() == 201 and available("south") == 300
  })
}

test "later batches don't cover for one that has been released" with scenarios {
  with_north_and_south((north, _) => {
    released = release("north", 100).int_at("entry")
    later = [add_batch("north", 100), add_batch("north", 100)].map(reply => reply.int_at("entry"))
    expect is_short_at(void(north.batch), "north", released)
    expect is_short_at(reweigh(north.batch, 99), "north", released)
    expect available("north") == 200 and now_in(later[0]) == "north"
    expect standing_of(released) == "sound" and batches_in(released) == [north.batch]
    expect reweigh(north.batch, 101).status() == 201 and reweigh(north.batch, 100).status() == 201
  })
}

test "a later batch doesn't cover for a loss whose mass has been released" with scenarios {
  with_north_and_south((_, _) => {
    loss = add_loss("north", 100).int_at("entry")
    _ = void(loss)
    released = release("north", 100).int_at("entry")
    later = add_batch("north", 100).int_at("entry")
    expect is_short_at(send_restoration(loss), "north", released)
    expect available("north") == 100 and now_in(later) == "north"
  })
}

test "the first entry that would be short is named, even if the total would be too" with scenarios {
  with_north_and_south((north, _) => {
    losses = [10, 60, 30].map(kg => add_loss("north", kg).int_at("entry"))
    expect is_short_at(reweigh(north.batch, 69), "north", losses[1])
  })
}

test "the first windrow that would be short on the material's way is named" with scenarios {
  with_north_and_south((north, _) => {
    north_loss = entry_of(add_loss("north", 30))
    expect merge(from: "north", into: "south").status() == 201
    south_loss = entry_of(add_loss("south", 170))
    for (entry, kg, place) in [
      (north.batch, 29, "north short at entry {north_loss}"),
      (north.batch, 30, "south short at entry {south_loss}"),
      (north.batch, 99, "south short at entry {south_loss}"),
      (north_loss, 31, "south short at entry {south_loss}"),
    ] {
      refused = reweigh(entry, kg)
      expect refusal(refused) == "409 not_enough_mass"
      expect refused.text_at("message") == "this would leave {place}"
    }
  })
}

// README.md advises this.
test "a batch whose mass has gone keeps its day and windrow, but its release can be recalled"
    with scenarios {
  with_north_and_south((north, _) => {
    released = entry_of(release("north", 100))
    expect is_short_at(void(north.batch), "north", released)
    expect releases_with("batch={north.batch}") == [released]
    expect send_recall(released).status() == 201
  })
}
