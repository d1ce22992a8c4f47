// What the skipper has chosen to look at.
import ../rules/shading { Time }

pub var time = Time.noon

pub fn show_time(chosen: Time) { @time = chosen }
