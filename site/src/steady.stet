// Playing never moves the pool or the controls, but words that took more or less room would. So
// words that change during a supper lie over unseen ones that don't, and those set the room.
// style.css lays them out, under "Steady words".

// A line that always takes the room of its widest form, so that it can't wrap only now and then.
pub view SteadyLine(words: Str, widest: Str) {
  <span class="steady-line" data-widest={widest}><span>{words}</span></span>
}

// A box whose height is that of an unseen `room_for`, with some more for a reminder, or as much of
// that as the window has. Its child has the class "words", and scrolls if it needs more.
pub view SteadyNote(room_for: view(), children: view()) {
  <div class="note" role="status">
    children()
    <div class="spacer">room_for()</div>
  </div>
}
