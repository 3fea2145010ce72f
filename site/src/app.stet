import widgets/tabs
import widgets/toasts
import ./screens { Screen }
import ./views/herd_view { HerdView }
import ./views/season_bar { SeasonBar }
import ./views/wall_view { WallView }

view Page() {
  <div class="page dark">
    <header>
      <h1>"Antlers " <em>"Under the Midnight Sun"</em></h1>
      <tabs.Tabs
        id="screens"
        aria-label="Screens"
        items={Screen.all}
        selected={screens.current}
        on.select={screens.open(value)}
      >
        view label(tab) { {tab.label} }
      </tabs.Tabs>
      if screens.current == :herd { <SeasonBar/> }
    </header>
    <main>
      <tabs.Panel id="screens">
        match screens.current {
          :herd => <HerdView/>
          :wall => <WallView/>
        }
      </tabs.Panel>
    </main>
    <toasts.ToastList/>
  </div>
}
