<!doctype html>
<html lang="en">
<head>
  <meta charset="utf-8">
  <meta name="viewport" content="width=device-width, initial-scale=1">
  <title>Lesson Recording Prompter</title>
  <meta name="description" content="A voice booth prompter that records each course phrase once, and makes the editor’s cut list.">
  %SCRIPTS%
  %STYLES%
</head>
<body></body>
</html>
