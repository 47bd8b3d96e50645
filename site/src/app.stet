// Cold Corner Finder shows where a wall loses heat, and where it will get damp.
import widgets/dialog
import widgets/shortcuts
import widgets/tabs
import widgets/toasts
import widgets/tooltips
import ./rules/junctions { Junction }
import ./state/results
import ./state/solving { DirectSolver, Solver }
import ./state/wall
import ./views/commands
import ./views/findings { Findings }
import ./views/graph { Graph }
import ./views/help { Help }
import ./views/linings { Linings }
import ./views/pictures { Pictures }
import ./views/storage_alerts { StorageAlerts }
import ./views/stray_presses { GuardedMain }
import ./views/textures
import ./views/toolbox
import ./views/trial { Trial }
import ./views/version_table { VersionTable }
import ./views/weather_form { WeatherForm }

with Solver = DirectSolver {}

view Page() {
  var listener = shortcuts.Listener()

  <GuardedMain
    on.keydown={if @listener.press(event, commands.all) is some(order) { commands.run(order) }}
  >
    <textures.Patterns/>
    <header class="masthead">
      <hgroup>
        <h1>"Cold Corner Finder"</h1>
        <p>"Paint a slice through a wall. See where the heat gets out, and the damp sets in."</p>
      </hgroup>
      <tabs.Tabs
        id="junction"
        aria-label="Junctions"
        items={Junction.all}
        selected={wall.junction}
        on.select={wall.choose(value)}
      >
        view label(junction) { {junction.label} }
      </tabs.Tabs>
      <Help/>
    </header>
    <StorageAlerts/>
    <tabs.Panel id="junction" class="workspace">
      <section class="bench" aria-label="The wall">
        <toolbox.Palette/>
        <toolbox.Tools/>
        <Pictures/>
        if results.settled is some(report) { <Graph report={report}/> }
      </section>
      <aside class="readings">
        <WeatherForm/>
        <Findings outcome={results.outcome}/>
        <Trial/>
      </aside>
      <Linings/>
      <VersionTable/>
    </tabs.Panel>
    <dialog.ConfirmDialog/>
    <toasts.ToastList/>
    <tooltips.Tooltips/>
  </GuardedMain>
}
