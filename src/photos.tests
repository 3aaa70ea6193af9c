import test_tabs { css }
import server/scenarios { anonymous, kill, start, wait }
import ./helpers {
  add_factory, contact_at, fix, mill_with_finding, one_photo, picture, standing_of, upload,
}
import ./main { play }

with scenarios

test "a fix's photo is kept, and only its factory and the auditors get it" {
  play(() => {
    (auditor, ann, mill) = mill_with_finding()
    fix(ann, mill, 1, :fire, photos: one_photo("a clear exit"))
    kill()
    start([])
    wait(48h)

    address = "/photos/{mill}/1/fire/1/0"
    expect ann.get(address).contains("a clear exit") and auditor.get(address).status() == 200
    expect contact_at(add_factory(auditor, "Forge"), "bo").get(address).status() == 404
    expect anonymous().get(address).status() == 401
    expect ann.get("/photos/{mill}/1/fire/{each("1/1", "0/0", "2/0")}").status() == 404
  })
}

test "a fix whose file isn't a picture is refused" {
  play(() => {
    (_, ann, mill) = mill_with_finding()
    expect fix(ann, mill, 1, :fire, photos: upload("exit.gif", concat(["<script>"]))) fails e
      and e.message == "exit.gif isn't a JPEG, PNG, WebP or GIF picture."
    expect standing_of(ann, mill, 1, :fire).status == :needs_fix
  })
}

test "a photo of over 10 MB is refused" {
  set_time_limit(2m)
  play(() => {
    (_, ann, mill) = mill_with_finding()
    var bytes = picture("")
    bytes.grow_by(10_000_001 - bytes.size, '.')
    expect fix(ann, mill, 1, :fire, photos: upload("exit.gif", bytes)) fails e
      and e.message == "That file is too large."
    expect standing_of(ann, mill, 1, :fire).status == :needs_fix
  })
}

test "a contact attaches photos on the page, and is told if there are too many" with test_tabs {
  play(() => {
    (_, ann, mill) = mill_with_finding()
    tab = ann.open_tab("/factories/{mill}/findings/1/fire")
    tab.type("Describe your fix", "It's clear.")
    for number in 1..=5 {
      tab.add_file("{number}.gif", "image/gif", picture("photo {number}"))
      tab.type(css("input[type=file]"), "{number}.gif")
    }

    tab.click("Send to the auditor")
    expect tab.has_text(css("form"), "Choose up to 4 files.")
    tab.click("Remove 1.gif")
    tab.click("Send to the auditor")
    expect tab.count(css(".photos img")) == 4
    tab.click("Enlarge photo 2")
    expect ann.get(tab.attribute(css("dialog img"), "src") else "").contains("photo 3")
  })
}
