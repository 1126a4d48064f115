// The panel beside the stage, which has the verdict, the limits and the chosen file.
import widgets/tabs
import ../studio
import ./delays { Delays }
import ./file_buttons { FileButtons }
import ./file_settings { FileSettings, LateEntries }
import ./hold_table { HoldTable }
import ./limits { LimitFields }
import ./marks { Marks }
import ./thread_button { ThreadButton }
import ./verdict { Verdict }

pub view Desk() {
  <aside class="desk" aria-label="Timing">
    <Verdict/>
    <LimitFields/>
    <ThreadButton/>
    if studio.chosen is some(index) {
      ribbon = studio.piece.files[index].ribbon
      <div>
        <tabs.Tabs
          id="files"
          aria-label="Files"
          items={studio.piece.files.map(file => file.ribbon)}
          selected={ribbon}
          on.select={studio.choose(value)}
        >
          view label(item) { <span class="dot ribbon-{item.name}">{item.label}</span> }
        </tabs.Tabs>
        <tabs.Panel id="files" key={ribbon}>
          <section>
            <h2>"Entry delay " <small>"counts after the cue"</small></h2>
            <Delays index={index}/>
          </section>
          <FileSettings index={index}/>
          <FileButtons index={index}/>
          <LateEntries index={index}/>
          <section>
            <h2>"Holds " <small>"the whole file stops for a picture"</small></h2>
            <HoldTable file={index}/>
          </section>
          <section>
            <h2>"Marks " <small>"type a count to pin the leader to it"</small></h2>
            <Marks index={index}/>
          </section>
        </tabs.Panel>
      </div>
    }
  </aside>
}
