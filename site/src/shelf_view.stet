// The shelf of pictures, in a dialog.
import icons { Icon }
import widgets/dialog
import ./art/artwork { Artwork }
import ./art/outline { path_of }
import ./browsing
import ./keeping

pub view ShelfView() {
  if not browsing.is_showing { return }
  <dialog.Dialog class="shelf" aria-label="Your pictures" on.close={browsing.close()}>
    <header>
      <h2>"Your pictures"</h2>
      <button class="ghost icon" aria-label="Close" on.click={browsing.close()}>
        <Icon name={icons.x}/>
      </button>
    </header>
    <p class="alert warning" class.sr-only={browsing.notice.is_empty()} role="alert">{browsing.notice}</p>
    <ul tabindex="-1">
      for id in keeping.listed { <Card id={id}/> }
    </ul>
    if keeping.listed.is_empty() { <p class="empty">"The shelf is empty. Paint something, and it's kept here."</p> }
  </dialog.Dialog>
}

view Card(id: Str) {
  live is_open = id == keeping.open_id
  live artwork = keeping.artwork_of(id)

  <li class="shelved" aria-current={@is_open}>
    if @artwork is some(shown) {
      <button class="plain cover" aria-label="Open {shown.name}" aria-current={@is_open} autofocus={@is_open} on.click={browsing.open(id)}>
        <Likeness artwork={shown}/>
        <span class="name" dir="auto">{shown.name}</span>
      </button>
    } else {
      <div class="cover">
        <div class="likeness damaged"><Icon name={icons.image_off}/>"It can't be opened."</div>
        <span class="name">{browsing.damaged_name}</span>
      </div>
    }
    <div class="commands">
      if @is_open { <span class="badge primary">"Open"</span> }
      <button class="ghost icon" aria-label="Delete {@artwork?.name else browsing.damaged_name}" data-tip="Delete" on.click={browsing.delete(id)}>
        <Icon name={icons.trash_2}/>
      </button>
    </div>
  </li>
}

view Likeness(artwork: Artwork) {
  (floor, theme) = (artwork.floor, artwork.theme)
  <svg
    class="likeness"
    viewBox="0 0 {floor.shape.width} {floor.shape.height}"
    aria-hidden="true"
    style.background-color={theme.ground}
  >
    for index, line in floor.lines key index {
      <path d={path_of(line)} stroke={theme.color(line.style.paint)} stroke-width={line.style.weight.width}/>
    }
    for index, pin in floor.pins key index {
      <circle cx={pin.at.x} cy={pin.at.y} r="100" fill={theme.ink}/>
    }
  </svg>
}
