<!doctype html>
<html lang="en">
<head>
  <meta charset="utf-8">
  <meta name="viewport" content="width=device-width, initial-scale=1">
  <meta name="description" content="Paint a mile of crossties, and get the fewest replacements that meet your limits.">
  <title>Railroad Tie Renewal</title>
  %SCRIPTS%
  %STYLES%
</head>
<body></body>
</html>
