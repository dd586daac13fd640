// The hour that's on show, and how it moves.
import ./day { Day }
import ./hand
import ./hours { day_length, office_at }
import ./report { is_attending }
import ./sky
import ./snapshot { minute_of }
import ./trials

// These are in minutes of the day for each second. Hours in which nothing stirs go by faster.
const busy_pace = 12.0
const quiet_pace = 75.0

// The clock slows down this many minutes before anything stirs, so that it isn't missed.
const lookahead = 30

pub var time = 0.0
pub var is_playing = true
pub var is_hurrying = false

pub live minute = minute_of(@time)
pub live office = office_at(@minute)
pub live scene = sky.day.scenes[@minute]

// A day can only come round again if it ends with everyone back in bed.
pub live stranded = sky.day.scenes[day_length].residents.count(resident => {
  not is_attending(sky.mobile, resident, :sleep)
})

pub live has_run_out = @minute == day_length and @stranded > 0

// The day waits while the player is aiming at something, so that it keeps still.
task pass_time {
  run while @is_running and hand.pickup is none and not trials.is_open

  var last_frame = await Window.next_frame(), pace = busy_pace
  loop {
    now = await Window.next_frame()

    // A hidden tab gets no frames, so a long gap counts as a short one.
    seconds = min(now - last_frame, 100.0) / 1000.0
    last_frame = now
    wanted = if is_quiet(sky.day, @minute) { quiet_pace } else { busy_pace }
    pace += (wanted - pace) * min(seconds * if wanted < pace { 6.0 } else { 1.5 }, 1.0)
    advance(pace * seconds * if @is_hurrying { 3.0 } else { 1.0 })
  }
}

fn is_quiet(day: Day, from: Int) -> Bool {
  to = from + lookahead
  to <= day_length and day.scenes[from] == day.scenes[to]
}

fn advance(minutes: F64) {
  later = @time + minutes
  @time = if @stranded > 0 { min(later, F64(day_length)) } else { later.floor_mod(F64(day_length)) }
}

pub live is_running = @is_playing and not @has_run_out

pub fn play_or_pause() {
  if @has_run_out { start_day() } else { @is_playing = not @is_playing }
}

pub fn start_day() {
  @time = 0.0
  @is_playing = true
}

pub fn stop_at(chosen: Int) {
  @time = F64(chosen.clamp(0, day_length))
  @is_playing = false
}

pub fn switch_pace() { @is_hurrying = not @is_hurrying }
