<!doctype html>
<html lang="en">
<head>
  <meta charset="utf-8">
  <meta name="viewport" content="width=device-width, initial-scale=1">
  <title>Crossing Lines of Dancers</title>
  <meta name="description" content="Pull the floor patterns that files of dancers follow, and find the entry counts that let them thread through each other.">
  <link rel="icon" href="/icon.svg">
  %SCRIPTS%
  %STYLES%
</head>
<body></body>
</html>
