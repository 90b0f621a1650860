<!doctype html>
<html lang="en">
<head>
  <meta charset="utf-8">
  <meta name="viewport" content="width=device-width, initial-scale=1">
  <title>Pylons Over the Hills</title>
  <meta name="description" content="Run a rural power company for thirty years, where a new line can overload an old one.">
  <link rel="icon" href="/icon.svg">
  <script>
    // The game's own script stops before it draws anything if the solver can't be compiled.
    addEventListener("error", ({ error }) => {
      if (window.WebAssembly && !(error instanceof WebAssembly.CompileError)) return;
      const notice = document.createElement("p");
      notice.className = "cannot-play";
      notice.setAttribute("role", "alert");
      notice.textContent = "This game needs a recent browser with WebAssembly turned on.";
      document.body?.replaceChildren(notice);
    });
  </script>
  %SCRIPTS%
  %STYLES%
</head>
<body>
  <noscript>
    <p class="cannot-play">This game needs a recent browser with JavaScript and WebAssembly turned on.</p>
  </noscript>
</body>
</html>
