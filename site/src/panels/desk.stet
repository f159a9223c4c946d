// The tabs under the picture.
import widgets/tabs
import ../picking
import ../session
import ./board { Board }
import ./judging { Judging }
import ./mistakes { Mistakes }
import ./pans { Pans }
import ./recruits { Recruits }

pub table Topic | label: Str {
  lessons       | "Lessons"
  pans          | "Pans"
  recruits      | "Recruits"
  mistakes      | "Mistakes"
  judges        | "Judges"
}

var topic = Topic.lessons

pub fn open(chosen: Topic) {
  picking.clear()
  @topic = chosen
}

pub view Desk() {
  <section>
    <tabs.Tabs
      id="desk"
      aria-label="The band"
      items={Topic.all}
      selected={@topic}
      on.select={open(value)}
    >
      view label(tab) {
        {tab.label}
        if tab == :mistakes and not session.mistakes.is_empty() {
          " "
          <span class="badge danger">"{session.mistakes.size}"</span>
        }
      }
    </tabs.Tabs>
    <tabs.Panel id="desk">
      match @topic {
        :lessons => <Board/>
        :pans => <Pans/>
        :recruits => <Recruits/>
        :mistakes => <Mistakes/>
        :judges => <Judging/>
      }
    </tabs.Panel>
  </section>
}
