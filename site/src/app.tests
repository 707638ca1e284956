import test_tabs { css, open_tab }
import ./clip_visits { attach_file, beep_ms, type_beep, zip_from }
import ./rules/wav_files { Kind, Tone, tones_file }
import ./visits { press_each, start_reading }

with test_tabs

test "README.md's example runs as it's shown" {
  set_time_limit(120s)
  tab = open_tab("/")
  tab.click("New course")
  tab.paste(
    "Lessons",
    "# At the café\nAna: Buenos días.\nAna: pero | perro\n# In the street\nAna: Buenos días.",
  )
  expect tab.texts(css(".stats dd")) == ["4", "3"]

  start_reading(tab)
  press_each(tab, "space space f space space")
  tab.click("End recording and see the cuts")
  attach_file(tab, "booth.wav", tones_file(Kind {}, 10, [Tone { from: 2.0, to: 2.25 }]))
  expect 1990 <= beep_ms(tab) <= 2010
  type_beep(tab, "2")

  tab.click("Download CSV")
  expect tab.downloads()[0].text().lines() == [
    "Line,Lesson,Voice,Note,Text,Status,Take,Recording,In,Out,Remark,In seconds,Out seconds",
    "L1.1,At the café,Ana,,Buenos días.,chosen,1,1,0:00:03.00,0:00:04.00,,3.000,4.000",
    "L1.2a,At the café,Ana,,pero,chosen,4,1,0:00:06.00,0:00:07.00,Contrasts with perro,6.000,7.000",
    "L1.2b,At the café,Ana,,perro,chosen,5,1,0:00:07.00,0:00:08.00,Contrasts with pero,7.000,8.000",
    "L2.1,In the street,Ana,,Buenos días.,chosen,1,1,0:00:03.00,0:00:04.00,,3.000,4.000",
  ]
  expect zip_from(tab).keys() == ["L1.1.wav", "L1.2a.wav", "L1.2b.wav", "L2.1.wav", "clips.csv"]
  expect tab.downloads()[1].name == "course-clips.zip"
}

test "every screen fits a phone in the middle of a session" {
  tab = open_tab("/")
  tab.resize(360, 740)
  start_reading(tab)
  press_each(tab, "space f")
  for screen in Screen.all {
    tab.click(css("[role=tab]", text: screen.label))
    expect not tab.overflows_horizontally(css("html"))
  }
}

test "the page says so if its saved takes can't be read" {
  tab = open_tab("/")
  expect tab.count(css(".alert")) == 0
  tab.store(:unsent, "prompter-session", "damaged")
  expect tab.has_text(css(".alert"), "couldn’t be read")
}

test "nothing breaks when someone clicks about at random" {
  set_time_limit(120s)
  tab = open_tab("/")
  start_reading(tab)
  press_each(tab, "space f space space space")
  tab.run_random_steps(80)
}
