// A listing's photos, which its storekeeper can add and remove.
import browser
import calls
import icons { Icon }
import uploads
import extra/zoomable { Zoomable }
import widgets/dialog
import ../../share/items { Category, max_photos }
import ../../src/photos
import ./drawings { Drawing }

// A photo, or else a drawing of that kind of equipment.
pub view Picture(id: Str, photo_id: Text?, category: Category) {
  if photo_id is some(shown) {
    <img class="photo" src="/photos/{id}/{shown}" alt="A photo of the item" loading="lazy"/>
  } else {
    <Drawing category={category}/>
  }
}

pub view Gallery(id: Text, photo_ids: List<Text>, category: Category, may_edit: Bool) {
  var chosen: Text? = none
  var is_enlarged = false
  live shown = photo_ids.first_where(it => it == @chosen) else photo_ids.first()

  fn remove(photo_id: Text) {
    if await dialog.confirm("Remove this photo?", accept: "Remove it", is_destructive: true) {
      await Server.photos.remove(id, photo_id)
    }
  }

  <div class="gallery">
    if @shown is some(photo_id) {
      <button class="plain picture" aria-label="Enlarge the photo" on.click={@is_enlarged = true}>
        <Picture id={id} photo_id={photo_id} category={category}/>
      </button>
      if @is_enlarged {
        <dialog.Dialog class="enlarged" aria-label="Photos" on.close={@is_enlarged = false}>
          <Zoomable
            label="Photos"
            fills={true}
            index={photo_ids.find(photo_id) else 0}
            count={photo_ids.size}
            on.swipe={@chosen = photo_ids.get(value)}
          >
            <img src="/photos/{id}/{photo_id}" alt="A photo of the item"/>
          </Zoomable>
          <button on.click={@is_enlarged = false}>"Close"</button>
        </dialog.Dialog>
      }
    } else {
      <div class="picture"><Drawing category={category}/></div>
    }
    if photo_ids.size > 1 {
      <div class="thumbnails">
        for i, photo_id in photo_ids key photo_id {
          <button
            class="plain picture"
            aria-label="Photo {i + 1}"
            aria-pressed={photo_id == @shown}
            on.click={@chosen = photo_id}
          >
            <Picture id={id} photo_id={photo_id} category={category}/>
          </button>
        }
      </div>
    }
    if may_edit {
      <div class="row">
        <uploads.FileButton
          class="small"
          accept="image/*"
          disabled={photo_ids.size >= max_photos}
          on.files={for file in value { attach(id, file) }}
        >
          <Icon name={icons.camera}/>"Add photos"
        </uploads.FileButton>
        if @shown is some(photo_id) {
          <button class="small ghost" on.click={await remove(photo_id)}>"Remove photo"</button>
        }
      </div>
      <uploads.UploadList group={id}/>
    }
  </div>
}

action attach(id: Text, file: File) {
  overlap if running

  _ = await uploads.send(file, () => {
    smaller = await redrawn(file) catch _ {
      fail calls.invalid("That isn't a picture that this browser can read.")
    }

    await Server.photos.add(id, smaller)
  }, group: id)
}

const longest_side = 1_600

// A smaller copy is quick to send from a yard, and doesn't say where the photo was taken.
fn redrawn(file: File) -> File {
  bitmap = await window.create_image_bitmap(file)
  longest = max(longest_side, max(bitmap.width, bitmap.height))
  canvas = OffscreenCanvas(
    max(1, bitmap.width * longest_side / longest),
    max(1, bitmap.height * longest_side / longest),
  )
  pen = canvas.get_context("2d") else panic("a new canvas has a 2D context")
  pen.fill_style = "white"  // A JPEG can't be transparent.
  pen.fill_rect(0, 0, canvas.width, canvas.height)
  pen.draw_image(bitmap, 0, 0, canvas.width, canvas.height)
  File([await canvas.convert_to_blob(type: "image/jpeg", quality: 0.85)], "photo.jpg")
}
