// The state of the interface, and what the user can do to it. It knows nothing about the terminal.
import ./timeline { Goal, Timeline }
import ./write_list { WriteList }

pub type Command = step | back | jump(Goal) | switch_power | restart

pub type App { pub readonly list: WriteList, pub readonly run: Timeline }

pub fn App.new(take list: WriteList) -> App {
  App { run: Timeline.new(list.writes, :greedy), list }
}

pub fn App.is_off(self) -> Bool { @run.bench.card.phase is :off }

pub fn App.apply(edit self, command: Command) {
  match command {
    // The only way forward from a cut is to power up, so no forward key is ever dead there.
    :step | :jump(_) if @is_off() => @run.switch_power()
    :step => _ = @run.step()
    :jump(goal) => @run.jump(goal)
    :back => @run.step_back()
    :switch_power => @run.switch_power()
    :restart => @run = Timeline.new(@list.writes, @run.bench.card.policy)
  }
}
