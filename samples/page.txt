// A café's home page. Each element is indented beneath the one that holds it.
html
  body
    header.masthead
      h1
      nav.menu
        a
        a.current
    main
      h2
      p.note
      p.note.warning
      div.card
        h3
        p
        a.button
        a.button.primary
    footer
      p.small
      a
