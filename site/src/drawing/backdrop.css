/* These sizes are in the drawing's millimeters, so they grow as the stage shrinks. Each keeps the
   label at about 12 px or more on the screen. */
.label { font-size: 36px }

@container (width < 720px) or (height < 477px) { .label { font-size: 48px } }
@container (width < 540px) or (height < 358px) { .label { font-size: 64px } }
@container (width < 405px) or (height < 268px) { .label { font-size: 86px } }
