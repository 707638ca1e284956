// The cut list, which follows from the script and the session.
import ./attachments
import ./course
import ./rules/clips { clips_for }
import ./rules/cut_list { cut_list }
import ./rules/report
import ./session_store

pub live all = cut_list(course.script, session_store.log)
pub live rows = report.rows(@all, course.cues, session_store.session)
pub live missing_count = @all.count(cut => cut.chosen is none)

// What each line gets as its clip.
pub live sounds = clips_for(@all, course.cues, session_store.session, attachments.wavs)
