// The page. The map's canvas fills the window, and everything else lies over it.
import widgets/toasts { ToastList }
import widgets/tooltips { Tooltips }
import ./page/bird_panel { BirdPanel }
import ./page/clock_panel { ClockPanel }
import ./page/director
import ./page/experiment_panel { ExperimentPanel }
import ./page/following
import ./page/help { Help }
import ./page/keys { KeyList }
import ./page/legend { Legend }
import ./page/lesson_panel { Caption, LessonPanel }
import ./page/map { Stage, Toolbar }
import ./page/open_record
import ./page/playback
import ./page/record_panel { RecordPanel }
import ./page/screen { Screen }
import ./page/sky_dial { SkyDial }
import ./page/state
import ./page/tally_panel { TallyPanel }
import ./page/tricks_panel { TricksPanel }

// The world takes each tick that's due, and the page keeps up with it tick by tick.
task run {
  var last_frame = await Window.next_frame()
  loop {
    now = await Window.next_frame()
    playback.advance(now - last_frame, director.speed)
    last_frame = now
    while playback.take_tick() {
      state.step()
      following.keep_following()
      director.keep_watch()
    }
  }
}

view Page() {
  <main class="dark" on.keydown={keys.press(event)}>
    <Screen/>
    <div class="panels">
      <div class="panel left">
        <header>
          <h1>"Three Compasses"</h1>
          <p>"Songbirds fly south by night. Fool one of their compasses at dusk, and watch."</p>
        </header>
        <SkyDial/>
        <TricksPanel/>
        <ExperimentPanel/>
        <LessonPanel/>
      </div>
      if open_record.shown is some(record) { <RecordPanel key={record.day} record={record}/> }
      <div class="panel right">
        <ClockPanel/>
        if following.report is some(report) { <BirdPanel report={report}/> }
        <TallyPanel/>
        <Legend/>
        <Help><KeyList/></Help>
      </div>
    </div>
    <Stage/>
    <Caption/>
    <Toolbar/>
    <Tooltips/>
    <ToastList/>
  </main>
}
