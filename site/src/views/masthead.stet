import icons { Icon }
import ../desk

pub view Masthead() {
  <header class="dark">
    <h1><Icon name={icons.train_track}/>"Tie Renewal"</h1>
    <input
      aria-label="Survey name"
      placeholder="Name this track"
      value={desk.survey.name}
      on.change={desk.change(it => it.name = value)}
    />
    <button class="print" on.click={Window.print()}>
      <Icon name={icons.printer}/>"Print list"
    </button>
  </header>
}
