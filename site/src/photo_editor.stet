// A gown's picture, where the fitter can choose a photo or drop one.
import uploads
import widgets/dialog
import ../../src/photos
import ../../src/workroom { GownPlan }
import ./gown_parts { Picture }

action send_photo(file: File, gown_id: Text) {
  queue if running

  _ = await uploads.send(file, () => await Server.photos.set(gown_id, file), group: gown_id)
}

pub view PhotoEditor(plan: GownPlan) {
  fn remove() {
    if await dialog.confirm("Remove this photo?", accept: "Yes, remove it", is_destructive: true) {
      await Server.photos.remove(plan.id)
    }
  }

  <uploads.DropZone
    class="stack photo-editor"
    on.files={if value.first() is some(file) { send_photo(file, plan.id) }}
  >
    <Picture gown_id={plan.id} listing={plan.listing} photo_id={plan.photo_id}/>
    <div class="row">
      <uploads.FileButton
        class="small"
        accept="image/jpeg,image/png,image/webp"
        multiple={false}
        on.files={for file in value { send_photo(file, plan.id) }}
      >
        if plan.photo_id is none { "Add a photo" } else { "Change photo" }
      </uploads.FileButton>
      if plan.photo_id is not none {
        <button class="small ghost" on.click={await remove()}>"Remove photo"</button>
      }
    </div>
    <uploads.UploadList group={plan.id}/>
  </uploads.DropZone>
}
