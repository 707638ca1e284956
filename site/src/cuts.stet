// The cut list, which follows from the script and the session.
import ./booth
import ./course
import ./rules/cut_list { cut_list }
import ./rules/report

pub live all = cut_list(course.script, booth.log)
pub live rows = report.rows(@all, course.cues, booth.session)
pub live missing_count = @all.count(cut => cut.chosen is none)
