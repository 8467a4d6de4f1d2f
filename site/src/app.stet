import icons { Icon }
import site
import widgets/dialog
import widgets/toasts
import widgets/tooltips
import ./almanac { Almanac }
import ./commands
import ./easel { Easel, Hint }
import ./examples { ExamplesMenu }
import ./history
import ./keeping
import ./painting { Painting }
import ./replacing
import ./snapshot
import ./studio
import ./timebar { TimeBar }
import ./toolbox { Toolbox }

// As Wasm, the planner is several times as fast.
const config = site.Config { wasm: ["site/src/layout"] }

view Page() {
  <main class="dark" on.keydown={commands.hear(event)}>
    <header>
      <hgroup>
        <h1>"Painting with Irrigation Circles"</h1>
        <p>"Paint on the desert, and sprinklers will grow your picture."</p>
      </hgroup>
      <Actions/>
    </header>
    <div class="stage">
      <Easel/>
      <TimeBar/>
      <Hint/>
    </div>
    <Toolbox/>
    <Almanac/>
    <toasts.ToastList/>
    <tooltips.Tooltips/>
    <dialog.ConfirmDialog/>
  </main>
}

view Actions() {
  <div class="actions">
    <button
      class="ghost icon"
      aria-label="Undo"
      data-tip="Undo"
      disabled={not history.can_undo}
      on.click={studio.step_back()}
    >
      <Icon name={icons.undo_2}/>
    </button>
    <button
      class="ghost icon"
      aria-label="Redo"
      data-tip="Redo"
      disabled={not history.can_redo}
      on.click={history.step_forward()}
    >
      <Icon name={icons.redo_2}/>
    </button>
    <commands.KeysButton/>
    <ExamplesMenu/>
    <button
      class="ghost"
      disabled={keeping.canvas.is_blank()}
      on.click={replacing.start_from(Painting {})}
    >
      <Icon name={icons.wind}/>
      "Clear"
    </button>
    <button class="primary" on.click={snapshot.download()}>
      <Icon name={icons.download}/>"Save"
    </button>
  </div>
}
