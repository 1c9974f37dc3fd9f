/* The Copper Kettle's styles, by several hands over several years. */

/* == Base == */

body {
  margin: 0;
  color: #222;
  font: 16px/1.5 Georgia, serif;
}

h1 { color: #7a3b12; font-weight: normal; }

.note { color: gray; margin: 1em 0; }

.menu a { color: white; padding: 0.5em; }

p { margin: 0 0 1em; }

/* == Navigation == */

.masthead { background: #7a3b12; padding: 1em; }

.menu .current { text-decoration: underline; }

h2 { font-weight: normal; color: #7a3b12; }

/* == Buttons == */

.button { background: #eee; border: 1px solid #999; }

/* Added for the allergy notice. */
.warning { color: red; }

.primary { background-color: #7a3b12; color: white; }

.menu a { text-decoration: none; }

.button { padding: 0.5em 1em; background: #ddd; }

.note { font-style: italic; }

/* == Odds and ends == */

a:hover { color: orange; }

.small { font-size: 0.8em; }

.carousel { overflow: hidden; }

footer a { color: gray; }

@media (max-width: 600px) {
  .card { margin: 0; }
}

.small { color: gray; }
