// Data that an earlier release saved still opens. Don't save src/old_data/ afresh with a later one.
import server/scenarios { start }
import ./classroom { call_sitting, log_in, points, promises_in, results }
import ./main

// Amber tabled bill 2 and amendment 3, and promised Blue an aye on 3 for its aye on 2. Amber then
// withdrew 3, and Blue whipped no on 2. It was saved in a test, so that its passwords work in one.
const saved_files = embed "old_data/"

test "a withdrawal and a whip that an earlier release saved both break their promises"
    with scenarios {
  scenarios.run(main.main, autostart: false, () => {
    for (name, bytes) in saved_files { scenarios.write_file("data/{name}", bytes) }
    start([])
    tess = log_in("tess")
    path = "/chambers/{tess.get("/chambers").text_at("0.id")}"

    monday = call_sitting(tess, path, "monday")
    expect results(monday) == ["defeated 12 to 13"]
    expect promises_in(monday) == ["Amber Blue 3 aye broken", "Blue Amber 2 aye broken"]
    expect points(tess, path, "total") == [-102, -99, -77]
  })
}
