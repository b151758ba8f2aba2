// The heading that says what a menu is about. A screen reader has the menu's own name instead.

pub view MenuSubject(children: view()) {
  <div class="subject" aria-hidden="true">children()</div>
}
