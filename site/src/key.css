.touch-area { user-select: none; -webkit-user-select: none; -webkit-tap-highlight-color: transparent }
.touch-area.playing { touch-action: none; cursor: pointer }

#key {
  display: grid;
  place-content: center;
  gap: 0;
  width: min(28rem, 100% - 2rem);
  height: 4.6rem;
  margin: 0 auto 0.5rem;
  border-radius: 2.3rem;
  background: linear-gradient(#f0c865, #d9a23a);
  box-shadow: 0 6px 0 #7d5618, inset 0 0 0 5px #e9b949, inset 0 0 0 7px #7d5618;
  color: var(--soot);
  text-align: center;
  outline-offset: 8px;
  touch-action: none;
  transition: none;
}

#key strong { font: 1.45rem/1.2 var(--font-heading) }
#key small { color: inherit }

#key.down, #key:active {
  translate: 0 5px;
  background: #ffe9ad;
  box-shadow: 0 0 2.5rem #e9b94980, inset 0 0 0 5px #ffe9ad, inset 0 0 0 7px #7d5618;
}
