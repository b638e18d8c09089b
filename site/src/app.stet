import router
import widgets/tabs
import widgets/toasts
import widgets/tooltips
import ./desk
import ./fields
import ./keys
import ./pointer/messages
import ./screen { Tab }
import ./views/breach_list { BreachList }
import ./views/caption { Caption }
import ./views/masthead { Masthead }
import ./views/overview { Overview }
import ./views/settings { Settings }
import ./views/sheet { Sheet }
import ./views/strip { Strip }
import ./views/summary { Summary }
import ./views/tables { DropList, MarkingList }
import ./views/toolbar { Toolbar }

view Page() {
  live shown_ties = if screen.shows_after { desk.report.after } else { desk.survey.ties }

  <div class.is-pressed={messages.let_press_by} on.keydown={keys.press(event)}>
    <div class="app" on.keydown={fields.press(event)}>
      <Masthead/>
      <main>
        <StorageWarnings/>
        <Summary/>
        <Overview ties={@shown_ties} findings={screen.highlights}/>
        <Workspace/>
      </main>
      <Settings/>
      <keys.Help/>
      <toasts.ToastList/>
      <tooltips.Tooltips/>
    </div>
    <Sheet/>
  </div>
}

view StorageWarnings() {
  task guard_unsaved_work {
    run while desk.is_unsaved

    await router.ask_before_leaving("This survey isn't saved in the browser. Leave anyway?")
  }

  if desk.is_unreadable {
    <p class="alert warning" role="alert">
      "The saved survey couldn't be read, so this isn't your latest work."
    </p>
  }
  if desk.is_unsaved {
    <p class="alert danger" role="alert">
      "This browser can't keep the survey. Use Save to keep it as a file before you leave."
    </p>
  }
}

view Workspace() {
  <tabs.Tabs
    id="views"
    aria-label="Views"
    items={Tab.all}
    selected={screen.tab}
    on.select={screen.choose_tab(value)}
    on.keydown={keys.keep_arrows(event)}
  >
    view label(tab) { {tab.label} }
  </tabs.Tabs>
  <tabs.Panel id="views" class="panel">
    match screen.tab {
      :track => {
        <Toolbar/>
        <Strip/>
        <Caption/>
      }
      :breaches => <div class="scroller"><BreachList/></div>
      :marks => <div class="scroller"><MarkingList/></div>
      :drops => <div class="scroller"><DropList/></div>
    }
  </tabs.Panel>
}
