.transcript { max-width: 42rem; margin: 1.5rem auto; }
h2 { margin: 0 0 0.8rem; font-size: 1.15rem; font-weight: 800; text-align: center; }
ol { display: grid; gap: 1.3rem; margin: 0; padding: 0; list-style: none; }
li { display: grid; gap: 0.35rem; }
p { max-width: 88%; margin: 0; padding: 0.4rem 0.9rem; border: 2px solid; border-radius: 1.1rem; font-size: 1rem; }
.hers { justify-self: end; border-bottom-right-radius: 0.2rem; background: #ffdcd4; }
.yours { justify-self: start; border-bottom-left-radius: 0.2rem; background: #ffe48f; }
