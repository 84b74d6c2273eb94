<!doctype html>
<html lang="en">
<head>
  <meta charset="utf-8">
  <meta name="viewport" content="width=device-width, initial-scale=1">
  <title>Character Loyalty Web</title>
  <meta name="description" content="Chart the friendships and feuds of a novel, chapter by chapter.">
  <link rel="icon" href="/mark.svg">
  %SCRIPTS%
  %STYLES%
</head>
<body></body>
</html>
