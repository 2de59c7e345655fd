// Words that change during a supper. They always take the room of their widest form, since a line
// that wrapped only now and then would move the controls.
pub view Steady(words: Str, widest: Str) {
  <span class="steady" data-widest={widest}><span>{words}</span></span>
}
