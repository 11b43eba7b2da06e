<!doctype html>
<html lang="en">
<head>
  <meta charset="utf-8">
  <meta name="viewport" content="width=device-width, initial-scale=1">
  <title>The Board of Hindsight</title>
  <meta name="description" content="Command an icebreaker through one convoy, then face an inquiry that replays each decision in a hundred winters.">
  %SCRIPTS%
  %STYLES%
</head>
<body></body>
</html>
