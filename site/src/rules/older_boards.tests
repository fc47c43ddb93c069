// What boards showed before a fix could add time. The figures here came from that build.
import json
import ./board { Board }
import ./example { small_board }
import ./forecast { Forecast }
import ./pairs { best_first, find_pairs }
import ./plain { generate_port }
import ./ranking { rank }
import ./route { plan_route }
import ./sample { sample_board }

// The small board, as that build exported it.
pub const export = `{"stet_version":2,"project":"Tiny","target_fps":50,"costs":[`
  + `[1,{"name":"AI","side":"logic"}],[2,{"name":"Physics","side":"logic"}],`
  + `[3,{"name":"Shadows","side":"drawing"}],[4,{"name":"Water","side":"drawing"}]],"scenes":[`
  + `[5,{"name":"Cave","times":[[1,6.00],[2,8.00],[3,20.00],[4,4.00]]}],`
  + `[6,{"name":"Docks","times":[[1,16.00],[2,8.00],[3,16.00],[4,10.00]]}],`
  + `[7,{"name":"Field","times":[[1,20.00],[2,5.00],[3,8.00],[4,2.00]]}],`
  + `[8,{"name":"Menu","times":[[1,1.00],[2,0.00],[3,4.00],[4,0.00]]}]],"fixes":[`
  + `[9,{"title":"Sleepy physics","stage":"idea","cuts":[[2,{"estimate":25}]],`
  + `"days":2.0,"loss":"nothing","note":""}],`
  + `[10,{"title":"Lazy AI","stage":"trying","cuts":[[1,{"estimate":25}]],`
  + `"days":3.0,"loss":"nothing","note":""}],`
  + `[11,{"title":"Small shadows","stage":"measured",`
  + `"cuts":[[3,{"estimate":90,"measurement":{"before":20.00,"after":10.00}}]],`
  + `"days":1.0,"loss":"slight","note":"Softer edges"}],`
  + `[12,{"title":"Flat water","stage":"idea","cuts":[[4,{"estimate":50}]],`
  + `"days":0.5,"loss":"obvious","note":""}]],"archive":[],"next_id":13}`

test "an older export is read as the same board" {
  expect json.try_decode<Board>(export) == small_board()
}

test "the sample keeps its ranking and its pairs" {
  board = sample_board()
  forecast = Forecast(board)
  expect rank(board, forecast).map(it => "{it.fix.title} {it.worth.rescued.size} {it.worth.nearer}")
    == [
      "Cache static shadows 2 1270",
      "Bake indoor lights 1 367",
      "Let idle bodies sleep 1 310",
      "Coarser crowd animation 1 310",
      "Cull hidden meshes 0 1210",
      "Drop a shadow cascade 0 774",
      "Quarter-size particles 0 760",
      "Cache crowd paths 0 0",
    ]
  expect best_first(board, find_pairs(forecast)).map(pair => {
    titles = pair.fixes().map(id => board.fixes[id].title).join(" + ")
    "{titles}: {forecast.names(pair.helps.map(help => help.scene)).join(", ")}"
  })
    == [
      "Cull hidden meshes + Drop a shadow cascade: Sunken temple, Pine forest",
      "Quarter-size particles + Cull hidden meshes: Sunken temple, Pine forest",
      "Let idle bodies sleep + Quarter-size particles: Storm at sea",
      "Cache static shadows + Cache crowd paths: Harbor market",
      "Cache static shadows + Coarser crowd animation: Harbor market",
    ]
}

// With 40 fixes, the route depends on just where the search gives up.
test "a board with no added time keeps its route, even if the search gives up" {
  (seed, fixes, effort, steps) = each(
    (1, 12, 0, "15 20 26 25 23 22"),
    (2, 12, 0, "21 17 23 24 15"),
    (1, 40, 300_000, "45 38 31 42 46 41 40 17 18 32 21 33 37 29 43 24 36"),
    (1, 40, 3_000_000, "45 38 47 46 31 41 18 32 33 17 37 21 43 24 36"),
    (1, 40, 30_000_000, "45 38 47 46 31 18 32 42 21 25 17 37 36 29"),
    (2, 40, 3_000_000, "37 29 20 26 35 36 22 18 48 16 24 34 25 21 31 42"),
    (3, 40, 3_000_000, "54 27 44 45 35 31 24 18 23 50 36 22"),
  )

  board = generate_port(u64(seed), fixes: fixes, scenes: 8, costs: 6, merged: 2).board()
  route = plan_route(Forecast(board), rank(board, Forecast(board)), :obvious, effort: effort)
  expect route.fixes().map(id => "{Int(id)}").join(" ") == steps
  expect route.is_best == (fixes == 12)
}
