// The combinations that tests name. Each is on the card rtx, at high quality.
import ./combination { Combination }

pub fn on_rtx(scene: Str, driver: Str = "551") -> Combination {
  Combination { scene, gpu: "rtx", driver, quality: "high" }
}

pub const fog_551 = on_rtx("fog")
pub const fog_552 = on_rtx("fog", "552")
pub const fog_553 = on_rtx("fog", "553")
pub const mist_551 = on_rtx("mist")
pub const mist_552 = on_rtx("mist", "552")
pub const sky_551 = on_rtx("sky")
pub const sky_552 = on_rtx("sky", "552")
pub const water_551 = on_rtx("water")

// Generated tests choose among three of a thing, so that their steps often name the same one.
pub type Third = Int where 0 <= it <= 2

// One of three scenes, on one of three drivers.
pub data Spot { scene: Third, driver: Third }

pub fn Spot.combination(self) -> Combination { on_rtx("{@scene}", "{@driver}") }
