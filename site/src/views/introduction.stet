// This takes the logbook's place until there's a wall to put in it.
pub view Introduction() {
  <ol class="introduction">
    <li>
      <h2>"Scribble, then overlay"</h2>
      "Muralists cover a wall in doodles, photograph it, and lay their sketch over the photo. "
      "Every doodle becomes a landmark."
    </li>
    <li>
      <h2>"Work at arm’s length"</h2>
      "From the lift you see only one bare patch. Click where each of its three points belongs, "
      "and move on. There are six patches."
    </li>
    <li>
      <h2>"Step back"</h2>
      "See the mural that your marks would make. The manual names your weakness, and the next wall "
      "is built around it."
    </li>
  </ol>
}
