/* Each sky sets the colors that the drawings share. The shade is mixed into the scenery. */
.scene {
  --sun: #fff6cf;
  --light: 0.36;
  --haze: #5c9a8e;
  --shade: #1b1c45 0%;
  --window: #8fb8d4;
  --rope: #54433a;

  display: block;
  width: 100%;
  user-select: none;
  touch-action: manipulation;
  -webkit-tap-highlight-color: transparent;
}

.scene.can-pull { cursor: pointer }

.sky-morning { --sky-top: #5fa6de; --sky-middle: #a3d0e8; --sky-bottom: #f3dcc0 }
.sky-noon { --sky-top: #4397de; --sky-middle: #86c5ec; --sky-bottom: #b5e0ea }
.sky-afternoon { --sky-top: #4a9bbd; --sky-middle: #93cbcd; --sky-bottom: #ecd9a0 }

.sky-sunset {
  --sky-top: #5f62ad;
  --sky-middle: #c99bb4;
  --sky-bottom: #f7ae7c;
  --haze: #7c4a7a;
  --shade: #56285e 26%;
  --window: #ffd98a;
  --rope: #402c3c;
}

.sky-night {
  --sky-top: #10163a;
  --sky-middle: #27306a;
  --sky-bottom: #45477f;
  --haze: #10163a;
  --shade: #1b1c45 58%;
  --window: #ffd16e;
  --light: 0.16;
  --rope: #b9b3c9;
}
