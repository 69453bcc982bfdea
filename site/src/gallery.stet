// A question's photos, which open large enough to read a tape measure in.
import browser
import icons { Icon }
import tab
import uploads
import web
import extra/zoomable { Zoomable }
import widgets/dialog
import ../../src/photos { Photo }
import ./parts { day_and_time }

action attach(id: Text, file: File) {
  overlap if running

  _ = await uploads.send(file, () => await Server.photos.add(id, file), group: id)
}

// Returns none if the photo didn't come whole.
fn download(id: Str, photo_id: Str) -> File? {
  request = web.Request { stale_ok: true, is_unattended: true }
  :response(response) = await web.send("/photos/{id}/{photo_id}", request) else return none
  if not response.ok() { return none }
  File([Uint8Array(response.body)], photo_id, type: response.header("content-type"))
}

// A browser's tabs share six connections to the server, and a call waits if they're all taken. So
// photos come one at a time, beginning with any that's enlarged, and stop when they're out of
// sight. An <img src> would take a connection for each, and keep it after leaving the screen.
helper downloads(id: Text, pictures: [Photo], enlarged: Text?) {
  var files = Map<Text, File>()  // by their photos' ids
  var failed = Set<Text>()

  live wanted: Text? = pictures
    .filter(photo => not @files.has(photo.id) and not @failed.has(photo.id))
    .min_by(photo => photo.id != enlarged)?.id

  pub fn file(photo_id: Str) -> File? { @files.get(photo_id) }

  task load_the_next {
    run while tab.visible
    restart on @wanted

    photo_id = @wanted else return
    if await download(id, photo_id) is some(loaded) {
      @files[photo_id] = loaded
    } else {
      @failed.add(photo_id)
    }
  }

  // This waits for the rest, so that a photo which always fails doesn't keep them back.
  task try_again {
    run while @wanted is none and not @failed.is_empty()

    await sleep(10s)
    @failed.clear()
  }
}

pub view Gallery(id: Text, pictures: [Photo]) {
  var opened: Text? = none
  live loaded = downloads(id, pictures, @opened)

  <uploads.DropZone on.files={for file in value { attach(id, file) }}>
    <div class="thumbnails">
      for position, photo in pictures {
        <button
          class="plain thumbnail"
          aria-label="Open photo {position + 1}"
          on.click={@opened = photo.id}
        >
          <Picture file={@loaded.file(photo.id)} alt=""/>
        </button>
      }
      <uploads.FileButton
        accept="image/jpeg,image/png,image/gif,image/webp"
        on.files={for file in value { attach(id, file) }}
      >
        <Icon name={icons.camera}/>"Add photos"
      </uploads.FileButton>
    </div>
    <uploads.UploadList group={id}/>
  </uploads.DropZone>
  if pictures.find_where(photo => photo.id == @opened) is some(position) {
    <Enlarged
      id={id}
      pictures={pictures}
      position={position}
      loaded={@loaded}
      opened={edit @opened}
    />
  }
}

view Enlarged(id: Text, pictures: [Photo], position: Size, loaded: downloads, edit opened: Text?) {
  fn show(index: Int) { @opened = pictures.get(index)?.id }

  fn remove(photo_id: Text) {
    if await dialog.confirm("Remove this photo?", accept: "Remove it", is_destructive: true) {
      await Server.photos.remove(id, photo_id)
    }
  }

  photo = pictures.get(position) else return

  <dialog.Dialog class="enlarged" aria-label="Photo" on.close={@opened = none}>
    <div class="row">
      <p class="muted">"{photo.event.by}, {day_and_time(photo.event.at)}"</p>
      <div class="row end">
        if photo.may_remove {
          <button class="ghost" on.click={await remove(photo.id)}>"Remove"</button>
        }
        if pictures.size > 1 {
          <button on.click={show((position + 1) % pictures.size)}>"Next"</button>
        }
        <button autofocus on.click={@opened = none}>"Close"</button>
      </div>
    </div>
    <div class="frame">
      <Zoomable
        label="Photo"
        fills={true}
        index={position}
        count={pictures.size}
        on.swipe={show(value)}
      >
        <Picture file={loaded.file(photo.id)} alt="Added by {photo.event.by}"/>
      </Zoomable>
    </div>
  </dialog.Dialog>
}

view Picture(file: File?, alt: Str) {
  if file is some(it) {
    <img file={it} alt={alt}/>
  } else {
    <span class="loading muted">"Loading…"</span>
  }
}
