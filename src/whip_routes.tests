// Giving a whip, and its forecast.
import server/scenarios
import ./classroom { Class, busy_class, whip, with_server }

test "a leader sets a whip, and is told how their own members would take it" with scenarios {
  with_server(() => {
    Class { path, tess, ann, bo, .. } = busy_class()
    expect ann.get("{path}/paper").text_at("bills.0.your_whip") == "aye"
    expect bo.get("{path}/paper").text_at("bills.0.your_whip") == "free"

    forecast = whip(bo, path, 2, "no")
    expect forecast.text_at("ballots.0.whip") == "no" and forecast.contains("Blue")
    expect not forecast.contains("Amber") and not forecast.contains("Coral")
    expect bo.get("{path}/questions/2/forecast").body == forecast.body
    expect bo.get("{path}/paper").text_at("bills.0.your_whip") == "no"

    expect whip(bo, path, 5, "no").status() == 404 and whip(tess, path, 2, "no").status() == 403
    expect tess.delete("{path}/questions/2").status() == 204
    expect whip(bo, path, 3, "no").status() == 404
  })
}
