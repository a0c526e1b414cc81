import ./command { Join }

test "a late bet is refused even if nothing has woken to close the round" {
  with Venue = new(Timing { round: 3m, pause: 20s }) {
    ann = change((state, tx) => state.join(edit tx, Join { name: "ann" }))
    _ = tasks.sleep(3m)
    change((state, tx) => state.hear(edit tx, ann, "bet A1"))
    expect change((state, _) => state.take_output(ann)).text
      .ends_with("Refused: this round has closed. The next one starts soon.\n")
  }
}
