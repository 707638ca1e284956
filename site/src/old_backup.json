{"script":"美（slow）：你好\n美（slow）：妈｜马\nAna: uno","settings":{"syllables_between_rests":100,"rest_seconds":20,"retake_gap":3},"session":{"log":{"takes":[{"phrase":{"text":"你好","voice":"美（slow）","note":""},"pass":1,"recording":1,"start":1000,"end":2000,"verdict":"kept"},{"phrase":{"text":"妈｜马","voice":"美（slow）","note":""},"pass":2,"recording":1,"start":2000,"end":3000,"verdict":"kept"},{"phrase":{"text":"uno","voice":"Ana","note":""},"pass":3,"recording":1,"start":4000,"end":5000,"verdict":"kept"}]},"recordings":[{"started_at":1803891600000,"beep_at":0}],"phase":"standby","strain":{"stints":{"美（slow）":{"syllables":4,"last_spoke":1803891603000},"Ana":{"syllables":2,"last_spoke":1803891605000}}},"part":{"voice":"Ana","speed":"natural"},"skipped":[]}}
