// How figures and choices are written.
import ../rules/planning { from_micro }
import ../rules/shading { Time }
import ../rules/wiring { Wiring }

pub fn watts(microwatts: Int) -> Text { "{from_micro(microwatts).with_commas()} W" }

pub fn energy(watt_hours: Int) -> Text { "{watt_hours.with_commas()} Wh" }

pub table when(time: Time) -> Str {
  :morning   => "in the morning"
  :noon      => "at noon"
  :afternoon => "in the afternoon"
}

pub table how(wiring: Wiring) -> Str {
  :series   => "in series"
  :parallel => "in parallel"
  :separate => "on separate controllers"
}
