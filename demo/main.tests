import system { FakeEnv, FakeLog, FakeStdout }

test "scallions are found, and onions aren't" {
  var stdout = FakeStdout.new()
  env = FakeEnv { arguments: ["ねぎ"] }
  code = with Console = edit stdout, Log = FakeLog.new(), Env = env { main() }
  expect code == 0
  expect stdout.out.utf8_lossy().lines() == [
    "ねぎ: 3 recipes",
    "  親子丼：鶏肉と玉葱を玉子でとじて、【ﾈｷﾞ】を散らす",
    "  チャーハン：ごま油で【長ねぎ】と卵とご飯を炒める",
    "  味噌汁：タマネギと油揚げを煮て、仕上げに【葱】",
  ]
}

test "a line finds a kind of meat with onions, and leaves out eggs" {
  var stdout = FakeStdout.new()
  env = FakeEnv { arguments: ["肉 たまねぎ -卵"] }
  code = with Console = edit stdout, Log = FakeLog.new(), Env = env { main() }
  expect code == 0
  expect stdout.out.utf8_lossy().lines()
    == ["肉 たまねぎ -卵: 1 recipe", "  【肉】じゃが：【牛肉】とじゃがいもと【玉ねぎ】を醤油で煮る"]
}
