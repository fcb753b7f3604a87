<!doctype html>
<html lang="en">
<head>
  <meta charset="utf-8">
  <meta name="viewport" content="width=device-width, initial-scale=1">
  <meta name="description" content="Fire single atoms at a tiny crystal. Gentle shots fill its gaps, and hard ones shake its mistakes loose.">
  <meta name="theme-color" content="#070c18">
  <link rel="icon" href="/icon.svg">
  <title>One Atom at a Time</title>
  %SCRIPTS%
  %STYLES%
</head>
<body></body>
</html>
