// A factory's days are its own, wherever they're read and whatever its time zone later becomes.
import test_tabs { css }
import server/scenarios { move_clock }
import ./factories { set_time_zone }
import ./findings { fix, mill_with_finding }
import ./main { play }

with scenarios

// At 10:30 UTC, these are on three different days.
table Zone | iana_name: Str       | days_ahead: Int {
  samoa    | "Pacific/Pago_Pago"  | -1
  london   | "Europe/London"      | 0
  kiribati | "Pacific/Kiritimati" | 1
}

test "a fix has one day on every screen, which is its factory's when it was sent" with test_tabs {
  (sent_in, later_in) = (each(Zone.all), each(Zone.all))
  play(() => {
    (auditor, ann, mill) = mill_with_finding()
    move_clock(90m)
    set_time_zone(auditor, mill, sent_in.iana_name)
    fix(ann, mill, 1, :fire)
    set_time_zone(auditor, mill, later_in.iana_name)

    sent_on = ["Feb 28, 2027", "Mar 1, 2027", "Mar 2, 2027"][sent_in.days_ahead + 1]
    tab = auditor.open_tab("/")
    expect tab.texts(css(".waiting small")) == ["Sent {sent_on}"]
    tab.click("Fire safety at Douro Mills")
    expect tab.texts(css(".story small")).last() == "ann · {sent_on}"
  })
}
