// A question's photos, which open large enough to read a tape measure in.
import icons { Icon }
import uploads
import extra/zoomable { Zoomable }
import widgets/dialog
import ../../src/photos { Photo }
import ./parts { day_and_time }

action attach(id: Text, file: File) {
  overlap if running

  _ = await uploads.send(file, () => await Server.photos.add(id, file), group: id)
}

pub view Gallery(id: Text, pictures: [Photo]) {
  var opened: Text? = none

  <uploads.DropZone on.files={for file in value { attach(id, file) }}>
    <div class="thumbnails">
      for position, photo in pictures {
        <button
          class="plain thumbnail"
          aria-label="Open photo {position + 1}"
          on.click={@opened = photo.id}
        >
          <img src="/photos/{id}/{photo.id}" alt="" loading="lazy"/>
        </button>
      }
      <uploads.FileButton
        accept="image/jpeg,image/png,image/gif,image/webp"
        on.files={for file in value { attach(id, file) }}
      >
        <Icon name={icons.camera}/>"Add photos"
      </uploads.FileButton>
    </div>
    <uploads.UploadList group={id}/>
  </uploads.DropZone>
  if pictures.find_where(photo => photo.id == @opened) is some(position) {
    <Enlarged id={id} pictures={pictures} position={position} opened={edit @opened}/>
  }
}

view Enlarged(id: Text, pictures: [Photo], position: Size, edit opened: Text?) {
  fn show(index: Int) { @opened = pictures.get(index)?.id }

  fn remove(photo_id: Text) {
    if await dialog.confirm("Remove this photo?", accept: "Remove it", is_destructive: true) {
      await Server.photos.remove(id, photo_id)
    }
  }

  photo = pictures.get(position) else return

  <dialog.Dialog class="enlarged" aria-label="Photo" on.close={@opened = none}>
    <div class="row">
      <p class="muted">"{photo.event.by}, {day_and_time(photo.event.at)}"</p>
      <div class="row end">
        if photo.may_remove {
          <button class="ghost" on.click={await remove(photo.id)}>"Remove"</button>
        }
        if pictures.size > 1 {
          <button on.click={show((position + 1) % pictures.size)}>"Next"</button>
        }
        <button autofocus on.click={@opened = none}>"Close"</button>
      </div>
    </div>
    <div class="frame">
      <Zoomable
        label="Photo"
        fills={true}
        index={position}
        count={pictures.size}
        on.swipe={show(value)}
      >
        <img src="/photos/{id}/{photo.id}" alt="Added by {photo.event.by}"/>
      </Zoomable>
    </div>
  </dialog.Dialog>
}
