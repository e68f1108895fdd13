import test_tabs { BrowserTab, css, wait }
import ./music/score { Note, Voice }
import ./music/speaker { Speaker }

// It starts at once, so a show's clock begins at the click.
pub data FakeSpeaker {}

pub FakeSpeaker is Speaker {
  fn play(self, _notes: [Note], _start: Int) -> Speaker.play { :playing(0.0) }

  fn strike(self, _voice: Voice) {}
  fn hush(self) {}
}

pub fn cue(tab: BrowserTab) -> Text { tab.texts(css(".cue")).join("") }
