// The tabs under the picture.
import widgets/tabs
import ../picking
import ./board { Board }
import ./pans { Pans }
import ./recruits { Recruits }

table Topic | label: Str {
  lessons   | "Lessons"
  pans      | "Pans"
  recruits  | "Recruits"
}

var topic = Topic.lessons

fn open(chosen: Topic) {
  picking.clear()
  @topic = chosen
}

pub view Desk() {
  <section>
    <tabs.Tabs
      id="desk"
      aria-label="The band"
      items={Topic.all}
      selected={@topic}
      on.select={open(value)}
    >
      view label(tab) { {tab.label} }
    </tabs.Tabs>
    <tabs.Panel id="desk">
      match @topic {
        :lessons => <Board/>
        :pans => <Pans/>
        :recruits => <Recruits/>
      }
    </tabs.Panel>
  </section>
}
