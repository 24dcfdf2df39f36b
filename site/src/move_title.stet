// Says which group goes into which, as in "Support → Lisbon".
pub view MoveTitle(moved: Str, parent: Str?) {
  <span class="move-title">
    <bdi class="moved">{moved}</bdi>
    if parent is some(name) {
      <span class="arrow">" → "</span>
      <bdi class="new-parent">{name}</bdi>
    }
  </span>
}
