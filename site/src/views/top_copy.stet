// The frame of the sweep's own copy. It shows the view for the stage that the test has reached.
import ../desk
import ../rules/sheet { Stage }
import ./closed { Closed }
import ./drawing { Drawing }
import ./findings { Findings }
import ./leak { LeakDialog }
import ./planning { Planning }
import ./preparing { Lighting, Sealing, Warming }
import ./result_bar { ResultBar }
import ./review { Review }
import ./walk { Walk }

const stage_names = ["Plan", "Warm", "Light", "Seal", "Walk", "Close"]

table position(stage: Stage) -> Int {
  :planning    => 0
  :warming(_)  => 1
  :lighting(_) => 2
  :sealing     => 3
  :walking     => 4
  :review      => 5
  :closed(_)   => 6
}

pub view TopCopy() {
  live reached = position(desk.form.stage)

  // The button that ended the last stage has gone, and may have been far down the page.
  task start_at_the_top {
    restart on @reached

    Window.focus("stage")
    Window.scroll_to("top")
  }

  <ol class="stages" aria-label="Stages">
    for at, name in stage_names key at {
      <li class="caption" class.done={at < @reached} aria-current={if at == @reached { "step" }}>
        {name}
      </li>
    }
  </ol>
  <div class="spread">
    <div class="parts" id="stage" tabindex="-1">
      match desk.form.stage {
        :planning => <Planning/>
        :warming(_) => <Warming/>
        :lighting(_) => <Lighting/>
        :sealing => <Sealing/>
        :walking => {
          <Walk/>
          <Findings form={desk.form} can_take_back/>
        }
        :review => <Review/>
        :closed(_) => <Closed/>
      }
    </div>
    <Drawing form={desk.form} now={desk.now}/>
  </div>
  <ResultBar/>
  <LeakDialog/>
}
