// Choosing the photos that go with a fix, and looking at those that were sent.
import icons { Icon }
import uploads
import extra/zoomable { Zoomable }
import widgets/dialog { Dialog }

pub data Photo { name: Text, file: File }

pub view PhotoPicker(edit photos: List<Photo>) {
  fn add(files: [File]) {
    for file in files { @photos.push(Photo { name: Files.name(file), file }) }
  }

  <uploads.DropZone on.files={add(value)}>
    <div class="row">
      <uploads.FileButton accept="image/jpeg,image/png,image/webp" on.files={add(value)}>
        <Icon name={icons.camera}/>
        "Add photos"
      </uploads.FileButton>
      <small class="muted">"Up to 4, of 10 MB each"</small>
    </div>
    <div class="photos">
      for i, photo in @photos key i {
        <div class="chosen">
          <img file={photo.file} alt={photo.name}/>
          <button
            type="button"
            class="icon small"
            aria-label="Remove {photo.name}"
            on.click={_ = @photos.remove(i)}
          >
            <Icon name={icons.x}/>
          </button>
        </div>
      }
    </div>
  </uploads.DropZone>
}

pub view Gallery(addresses: List<Url>) {
  var shown: Size? = none

  <div class="photos">
    for i, address in addresses key i {
      <button class="plain" aria-label="Enlarge photo {i + 1}" on.click={@shown = i}>
        <img src={address} alt="Photo {i + 1}" loading="lazy"/>
      </button>
    }
  </div>
  if @shown is some(index) and addresses.get(index) is some(address) {
    <Dialog class="viewer" aria-label="Photos of the fix" on.close={@shown = none}>
      <Zoomable label="Photos" index={index} count={addresses.size} on.swipe={@shown = value}>
        <img class="large" src={address} alt="Photo {index + 1}"/>
      </Zoomable>
      <div class="row">
        <span class="muted">"Photo {index + 1} of {addresses.size}"</span>
        <button class="end" on.click={@shown = none}>"Close"</button>
      </div>
    </Dialog>
  }
}
