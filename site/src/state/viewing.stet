// What the skipper has chosen to look at.
import ../rules/shading { Time }
import ../rules/wiring { Wiring }

pub var time = Time.noon
pub var wiring = Wiring.series

pub fn show_time(chosen: Time) { @time = chosen }

pub fn show_wiring(chosen: Wiring) { @wiring = chosen }
