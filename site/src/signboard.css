/* This lies along the top of the stage, which is the whole window unless app.css has stacked the page. */
.signpost { position: var(--part-position); inset: 0 0 auto; grid-area: stage; align-self: start; display: flex; justify-content: center; pointer-events: none }

/* The board's depth is sign_depth in draw/camera.stet, and its words and nails must fit that. So their
   sizes are all in pixels, whatever the browser's font size. */
#sign {
  position: relative;
  flex: none;
  display: grid;
  place-content: center;
  justify-items: center;
  min-width: max-content;
  white-space: nowrap;
  text-shadow: 0 1px 0 #2a1a1c;
  background:
    repeating-linear-gradient(179.3deg, #2a1a1c30 0 1px, transparent 1px 6px, #ffd8940d 6px 8px, transparent 8px 13px),
    linear-gradient(90deg, #0003, transparent 22%, #0001 55%, transparent 78%, #0003),
    #6b4428;
  box-shadow: inset 0 2px #94663d, inset 0 -3px #38221a, inset 2px 0 #38221a, inset -2px 0 #38221a;
}

/* Two nails hold each end to its wall. */
#sign::before, #sign::after {
  content: "";
  position: absolute;
  inset-block: 3px 5px;
  width: 10px;
  background: radial-gradient(circle, #c9b48f 1px, #2a1a1c 2px 3px, transparent 3.5px) 0 0 / 10px 20px;
}
#sign::before { left: 4px }
#sign::after { right: 4px }

b { font: 700 19px/1.25 var(--font-heading); color: var(--wool) }
small { margin-bottom: 2px; font: 600 13px/1.25 var(--font-sans); color: #f3d9a8 }
