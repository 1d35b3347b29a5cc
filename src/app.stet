// The state of the interface, and what the user can do to it. It knows nothing about the terminal.
import ./policy { Policy }
import ./request_list { RequestList }
import ./score { Comparison }
import ./timeline { Goal, Timeline }

// The time between steps as it plays, from slowest to fastest.
const paces: [Duration] = [2s, 1s, 400ms, 150ms, 50ms, 15ms]

pub type Command =
  | step
  | back
  | jump(Goal)
  | switch_power
  | restart
  | next_list
  | play_or_pause
  | faster
  | slower
  | use_policy(Policy)
  | toggle_comparison
  | toggle_help
  | close

pub type Screen = card | comparison(Comparison) | help

pub type App {
  lists: List<RequestList>,
  selected: Size = 0,
  pub readonly timeline: Timeline,
  pub readonly screen: Screen = :card,
  pub readonly is_playing: Bool = false,
  speed: Size = 2,
}

// Starts on the first list that was loaded, or else on the tour.
pub fn App.new(loaded: [RequestList]) -> App {
  lists = loaded + request_list.built_in()
  App { timeline: Timeline.new(lists[0].requests, :greedy), lists }
}

pub fn App.list(self) -> read RequestList { @lists[@selected] }

pub fn App.policy(self) -> Policy { @timeline.now.bench.card.policy }

pub fn App.is_off(self) -> Bool { @timeline.now.bench.card.phase is :off }

pub fn App.pace(self) -> Duration { paces[@speed] }

pub fn App.apply(edit self, command: Command) {
  // The help shows nothing of the run, so no key changes the run behind it.
  claim if @screen is :help {
    identical(@timeline, old @timeline) and @selected == old @selected
  }

  // A change of speed is the only key that doesn't pause.
  if command is not (:faster | :slower | :play_or_pause) { @is_playing = false }

  // A key that acts on the card works from any screen, and shows what it did.
  if command is :step | :back | :jump(_) | :switch_power | :restart | :play_or_pause {
    @screen = :card
  }

  match command {
    // The only way forward from a cut is to power up, so no forward key is ever dead there.
    :step | :jump(_) if @is_off() => @timeline.switch_power()
    :step => _ = @timeline.step()
    :jump(goal) => @timeline.jump(goal)
    :back => @timeline.step_back()
    :switch_power => @timeline.switch_power()
    :restart => @start_list(@selected)
    :next_list => @start_list((@selected + 1) % @lists.size)
    :play_or_pause => {
      if @is_off() { @timeline.switch_power() }
      @is_playing = not @is_playing
    }
    :faster => @speed = min(@speed + 1, paces.size - 1)
    :slower => @speed = max(@speed - 1, 0)
    :use_policy(chosen) => {
      if chosen != @policy() { @timeline = @timeline.with_policy(chosen) }

      // The comparison stays, since it marks the policy that's in use.
      if @screen is :help { @screen = :card }
    }
    :toggle_comparison => @screen = if @screen is :comparison(_) {
      :card
    } else {
      :comparison(Comparison.of(@list()))
    }
    :toggle_help => @screen = if @screen is :help { :card } else { :help }
    :close => @screen = :card
  }
}

pub fn App.pause(edit self) { @is_playing = false }

pub spec fn App.paused(self) -> App { App { ..self, is_playing: false } }

// One beat of play, which ends with the list.
pub fn App.tick(edit self) { @is_playing = @timeline.step() }

fn App.start_list(edit self, index: Size) {
  @selected = index
  @timeline = Timeline.new(@list().requests, @policy())
  @screen = if @screen is :comparison(_) { :comparison(Comparison.of(@list())) } else { :card }
}
