<!doctype html>
<html lang="en">
<head>
  <meta charset="utf-8">
  <meta name="viewport" content="width=device-width, initial-scale=1">
  <title>A Conversation in Boots</title>
  <meta name="description" content="Agree, object or ask why, by slapping your rubber boots. A rhythm game with one button.">
  <link rel="icon" href="/boot.svg">
  %SCRIPTS%
  %STYLES%
</head>
<body></body>
</html>
