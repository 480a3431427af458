.ending { margin-top: 3rem; padding-block: 2rem; background: linear-gradient(#2b2f78, #12143a); color: #f8f4ec }
p { color: #dcdcf5 }
small { margin-top: 1rem; color: #b4b6dd; font-size: 0.85rem }
button { height: auto; margin-block: 0.6rem; padding: 0.7rem 1.4rem; border-radius: 2rem; background: #f8f4ec; color: #20223c; font-size: 1rem; font-weight: 700 }
