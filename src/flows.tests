import ./samples

type TenthsOfBar = Int where 1 <= it <= 100

fn vessel(room: F64, tenths: TenthsOfBar) -> Vessel {
  bar = F64(tenths) / 10.0
  Vessel { moles: room * bar, room, bar }
}

test "the flows account for each bed's pressure, and respect the hardware" (
  stage: Stage,
  fed_tenths: TenthsOfBar,
  resting_tenths: TenthsOfBar,
  receiver_tenths: TenthsOfBar,
  hundredths_of_second: u8,
) {
  rig = Rig.of(samples.hospital())
  seconds = F64(hundredths_of_second) / 100.0
  fed = vessel(20.0, fed_tenths)
  resting = vessel(30.0, resting_tenths)
  receiver = vessel(60.0, receiver_tenths)
  flows = balance(rig, stage, seconds, fed, resting, receiver)

  expect (fed.moles + flows.feed - flows.link - flows.product).is_near(20.0 * flows.fed_bar, 1e-9)
  expect (resting.moles + flows.link - flows.vent).is_near(30.0 * flows.resting_bar, 1e-9)
  expect 0.0 <= flows.feed <= rig.compressor * seconds
  expect flows.feed == 0.0 or flows.fed_bar <= rig.max_bar
  expect flows.product >= 0.0
  expect flows.product == 0.0 or (receiver.moles + flows.product) / 60.0 <= flows.fed_bar
  match stage {
    :vent => expect flows.link == 0.0
    :purge => expect flows.link * (flows.fed_bar - flows.resting_bar) >= -1e-12
    :equalize => expect flows.feed == 0.0 and flows.product == 0.0 and flows.vent == 0.0
  }
}

test "a long equalization meets in the middle, and doesn't overshoot" {
  rig = Rig.of(samples.hospital())
  flows = balance(rig, :equalize, 1e6, vessel(20.0, 70), vessel(20.0, 10), vessel(60.0, 10))
  expect 3.999 < flows.resting_bar < 4.0 < flows.fed_bar < 4.001
}

test "the compressor unloads at its highest pressure" {
  rig = Rig.of(samples.hospital())
  flows = balance(rig, :vent, 1.0, vessel(20.0, 74), vessel(20.0, 10), vessel(60.0, 80))
  expect flows.fed_bar == rig.max_bar and flows.feed.is_near(1.8, 1e-9)
}
