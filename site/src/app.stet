import widgets/tabs
import widgets/toasts
import ./views/herd_view { HerdView }
import ./views/season_bar { SeasonBar }
import ./views/wall_view { WallView }

table Screen | label: Str {
  herd       | "The herd"
  wall       | "The wall"
}

view Page() {
  var screen = Screen.herd

  <div class="page dark">
    <header>
      <h1>"Antlers " <em>"Under the Midnight Sun"</em></h1>
      <tabs.Tabs
        id="screens"
        aria-label="Screens"
        items={Screen.all}
        selected={@screen}
        on.select={@screen = value}
      >
        view label(tab) { {tab.label} }
      </tabs.Tabs>
      if @screen == :herd { <SeasonBar/> }
    </header>
    <main>
      <tabs.Panel id="screens">
        match @screen {
          :herd => <HerdView/>
          :wall => <WallView/>
        }
      </tabs.Panel>
    </main>
    <toasts.ToastList/>
  </div>
}
