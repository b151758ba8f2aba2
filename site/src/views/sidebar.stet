// The page's title, and everything that sets up a scenario.
import ./lesson_picker { LessonPicker }
import ./mishap_list { MishapList }
import ./setup { Setup }

pub view Sidebar() {
  <aside class="sidebar">
    <hgroup>
      <h1>"Packets " <del>"Lost"</del> " and " <ins>"Resent"</ins></h1>
      <p>"Break the link, and watch two sliding window methods recover."</p>
    </hgroup>
    <Setup/>
    <LessonPicker/>
    <MishapList/>
  </aside>
}
