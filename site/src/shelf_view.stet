// The shelf of pictures, in a dialog.
import browser
import icons { Icon }
import uploads
import widgets/dialog
import ./art/outline { path_of }
import ./art/picture { Name, Picture, max_name }
import ./browsing
import ./keeping
import ./pictures

pub view ShelfView() {
  if not browsing.is_showing { return }
  <dialog.Dialog class="shelf" aria-label="Your pictures" on.close={browsing.close()}>
    <header>
      <h2>"Your pictures"</h2>
      <uploads.FileButton
        accept=".svg,image/svg+xml"
        multiple={false}
        on.files={for file in value { browsing.open_file(file) }}
      >
        <Icon name={icons.folder_open}/>
        "Open a file"
      </uploads.FileButton>
      <button class="ghost icon" aria-label="Close" on.click={browsing.close()}>
        <Icon name={icons.x}/>
      </button>
    </header>
    <p class="alert warning" class.sr-only={browsing.notice.is_empty()} role="alert">
      {browsing.notice}
    </p>
    <ul tabindex="-1">
      for id in pictures.listed { <Card id={id}/> }
    </ul>
    if pictures.listed.is_empty() {
      <p class="empty">"The shelf is empty. Paint something, and it's kept here."</p>
    }
  </dialog.Dialog>
}

view Card(id: Str) {
  var is_renaming = false
  live is_open = id == keeping.open_id
  live picture = pictures.get(id)

  <li class="shelved" aria-current={@is_open}>
    if @picture is some(shown) {
      <button
        class="plain cover"
        aria-label="Open {shown.name}"
        aria-current={@is_open}
        autofocus={@is_open}
        on.click={browsing.open(id)}
      >
        <Likeness picture={shown}/>
        <span class="name" dir="auto">{shown.name}</span>
      </button>
    } else {
      <div class="cover">
        <div class="likeness damaged"><Icon name={icons.image_off}/>"It can't be opened."</div>
        <span class="name">{browsing.damaged_name}</span>
      </div>
    }
    if @is_open {
      <span class="badge">
        if keeping.standing == :unkept { "Open, not kept" } else { "Open now" }
      </span>
    }
    <div class="commands">
      if @picture is some(shown) {
        <Command verb="Rename" name={shown.name} on.click={@is_renaming = true}>
          <Icon name={icons.pencil}/>
        </Command>
        <Command verb="Duplicate" name={shown.name} on.click={browsing.duplicate(id)}>
          <Icon name={icons.files}/>
        </Command>
      }
      <Command
        verb="Delete"
        name={@picture?.name else browsing.damaged_name}
        on.click={browsing.delete(id)}
      >
        <Icon name={icons.trash_2}/>
      </Command>
    </div>
    if @is_renaming and @picture is some(shown) {
      <Renaming
        was={shown.name}
        on.rename={browsing.rename(id, value)}
        on.close={@is_renaming = false}
      />
    }
  </li>
}

view Command(verb: Str, name: Str, children: view(), on.click) {
  <button class="ghost icon" aria-label="{verb} {name}" data-tip={verb} on.click={on.click()}>
    children()
  </button>
}

view Renaming(was: Str, on.rename: Name, on.close) {
  var typed: Text = was
  live name = Name.of(@typed)

  <dialog.Dialog aria-label="Rename this picture" on.close={on.close()}>
    <form
      on.submit={
        on.rename(@name else return)
        on.close()
      }
    >
      <h2>"Rename this picture"</h2>
      <label>
        "Name"
        <input
          aria-label="Name"
          dir="auto"
          autocomplete="off"
          autofocus
          aria-invalid={@name is none}
          value={edit @typed}
          on.mount={element.select()}
        />
        <small class.danger={@name is none}>"1 to {max_name} characters, not all blank"</small>
      </label>
      <footer>
        <button type="button" on.click={on.close()}>"Cancel"</button>
        <button class="primary" disabled={@name is none}>"Rename"</button>
      </footer>
    </form>
  </dialog.Dialog>
}

view Likeness(picture: Picture) {
  (floor, palette) = (picture.floor, picture.palette)

  <svg
    class="likeness"
    viewBox="0 0 {floor.shape.width} {floor.shape.height}"
    aria-hidden="true"
    style.background-color={palette.ground}
  >
    for index, line in floor.lines key index {
      <path
        d={path_of(line)}
        stroke={palette.color(line.style.paint)}
        stroke-width={line.style.weight.width}
      />
    }
    for index, pin in floor.pins key index {
      <circle cx={pin.at.x} cy={pin.at.y} r="100" fill={palette.ink}/>
    }
  </svg>
}
