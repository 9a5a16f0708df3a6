# ABCDEF
      ▄███        ▄███████▄▄          ▄▄███▄▄▄    ▄██████▄▄       ▄█████████▄   ▄█████████▄
     ▄█████       ███████████▄      ▄██████████   ██████████▄     ██████████▀   ██████████▀
     ██████▄      ████    ████     ████▀    ▀▀▀   ████   ▀████▄   ████          ████
    ▄███▀███      ████▄▄▄▄████    ▄███            ████     ████   ████          ████
    ███▀ ████     ███████████     ████            ████      ███   ██████████    █████████▄
   ████▄▄▄███▄    ████▀▀▀▀████▄   ████            ████      ███   ████▀▀▀▀▀▀    █████████▀
  ▄███████████    ████     ████    ███▄           ████    ▄████   ████          ████
  ███▀▀▀▀▀▀████   ████▄▄▄▄▄███▀    ▀████▄▄▄▄███   ████▄▄▄████▀    ████▄▄▄▄▄▄    ████
 ████      ▀███   ███████████▀       ▀████████▀   █████████▀▀     ███████████   ████
  ▀▀        ▀▀▀    ▀▀▀▀▀▀▀▀             ▀▀▀        ▀▀▀▀▀▀          ▀▀▀▀▀▀▀▀▀     ▀▀

# GHIJKL
     ▄▄████▄▄     ▄██▄     ▄██▄   ▄██▄                ██▄   ▄██▄     ▄██    ▄██▄
   ▄██████████    ████     ████   ████               ████   ████   ▄████    ████
  ████▀    ▀▀▀    ████     ████   ████               ████   ████ ▄████▀     ████
 ▄███             ████     ████   ████               ████   ████████▀       ████
 ████   ▄█████▄   █████████████   ████               ████   ███████▄        ████
 ████   ███████   ████▀▀▀▀▀████   ████               ████   ████▀████       ████
  ███▄     ▄███   ████     ████   ████        ▄██▄   ████   ████  ████▄     ████
  ▀████▄▄▄████▀   ████     ████   ████        ▀███▄▄▄████   ████   ▀███▄    ████▄▄▄▄▄▄
    ▀███████▀▀    ████     ████   ████         ▀███████▀    ████    ▀████   ███████████
       ▀▀▀▀        ▀▀       ▀▀     ▀▀             ▀▀▀        ▀▀       ▀▀     ▀▀▀▀▀▀▀▀▀

# MNOPQ
 ▄███         ███▄  ▄██▄      ▄██▄      ▄▄███▄▄      ▄███████▄▄         ▄▄███▄▄
 █████       █████  █████     ████    ▄█████████▄    ███████████▄     ▄█████████▄
 ██████    ▄██████  ██████▄   ████   ████▀   ▀████   ████    ▀███    ████▀   ▀████
 ███████▄ ▄███████  ███████▄  ████  ▄███      ▀███   ████     ███   ▄███      ▀███
 ████▀███▄███▀████  ████▀███▄ ████  ████       ████  ████▄▄▄▄████   ████       ████
 ████ ▀█████▀ ████  ████ ▀████████  ████       ███▀  ██████████▀    ████   ▄▄▄ ███▀
 ████  ▀███▀  ████  ████   ███████   ███▄     ████   ████▀▀▀         ███▄  ███████
 ████   ▀▀▀   ████  ████    ██████   ▀████▄▄▄████▀   ████            ▀████▄▄██████
 ████         ████  ████     ▀████     ▀███████▀     ████              ▀███████████
  ▀▀           ▀▀    ▀▀       ▀▀▀         ▀▀▀         ▀▀                  ▀▀▀  ▀▀█▀

# RSTUV
 ▄███████▄▄        ▄▄███▄▄     ▄████████████   ▄██▄      ██▄   ▄██▄       ██▄
 ███████████▄    ▄█████████▄   ▀████████████   ████      ███   ▀███      ████
 ████    ▀███    ███▀   ▀▀▀         ████       ████      ███    ████    ▄███
 ████    ▄███    ███▄▄              ████       ████      ███     ███▄   ███▀
 ████▄▄▄████▀    ▀███████▄          ████       ████      ███     ▀███  ████
 █████████▀▀        ▀▀▀████▄        ████       ████      ███      ████▄███
 ████  ████▄            ▀███        ████       ████     ████      ▀██████▀
 ████   ▀███▄   ▄███▄▄▄▄████        ████        ████▄▄▄████▀       ██████
 ████    ▀███    ▀████████▀         ████         ▀███████▀▀         ████
  ▀▀       ▀▀       ▀▀▀▀             ▀▀             ▀▀▀▀             ▀▀

# WXYZ
 ▄██▄            ▄██   ▄██▄      ▄██   ▄██▄      ▄██▄   ███████████
 ▀███    ▄██▄   ▄███   ▀███▄    ████   ▀███▄    ▄███▀   ███████████
  ███▄  ▄████   ████    ▀████ ▄████     ▀████  ████▀          ████
  ████  █████▄ ▄███       ███████▀        ████████          ▄████
   ███▄▄██████ ████        ▀████▀          ██████          ▄███▀
   ███████▀███████        ▄██████           ████          ▄███▀
    ██████  ██████       ▄███▀████▄         ████         ▄███▀
    █████   ▀████       ▄███▀  ▀███▄        ████        █████▄▄▄▄▄▄
     ███▀    ████      ████▀    ▀███        ████       ████████████
      ▀▀      ▀▀        ▀▀        ▀▀         ▀▀         ▀▀▀▀▀▀▀▀▀▀▀

# ÆŒØŁ
        ▄███████████       ▄▄█████████████       ▄▄████▄▄███     ▄██▄
       ▄████████████     ▄████████████████     ▄███████████▀     ████
      ▄███████          ████▀   ████          ████▀  ▄█████▄     ████
     ▄███▀████         ▄███▀    ████         ▄███   ▄███▀███     ████████
     ███▀ █████████▄   ████     █████████▄   ████  ████▀ ███▄   ▄██████▀
    ████▄▄████▀▀▀▀▀    ████     ████▀▀▀▀▀    ████▄████   ███   ██████
   ███████████          ███▄    ████          ██████▀   ████    ▀████
  ████▀▀▀▀████▄▄▄▄▄▄    ▀████▄▄▄████▄▄▄▄▄▄    ▀█████▄▄▄████      ████▄▄▄▄▄▄
 ████     ██████████      ▀███████████████    ███████████▀       ███████████
  ▀▀       ▀▀▀▀▀▀▀▀▀         ▀▀▀▀▀▀▀▀▀▀▀▀▀    ▀▀▀  ▀▀▀▀           ▀▀▀▀▀▀▀▀▀

# 01234
    ▄▄███▄          ▄██▄      ▄▄████▄▄      ▄▄▄███▄▄             ▄███▄
   ████████▄     ▄██████     ██████████     ██████████          ▄█████
  ████  ▀███▄   ████████    ████    ████     ▀▀   ▀████        ███████
 ▄███    ████    ▀▀ ████     ▀▀     ████        ▄▄▄███▀      ▄████████
 ████     ███       ████          ▄████        ███████      ▄███▀ ████
 ████    ▄███       ████        ▄████▀         ▀▀▀████▄    █████▄▄████▄
  ███▄   ████       ████       ▄███▀               ▀███   ██████████████
  ▀███▄▄████        ████     ▄█████▄▄▄▄    ▄██▄▄▄▄▄████    ▀▀▀▀▀▀▀████▀
   ▀██████▀         ████    ████████████   ▀█████████▀            ████
      ▀▀▀            ▀▀      ▀▀▀▀▀▀▀▀▀▀        ▀▀▀▀                ▀▀

# 56789
  ▄████████▄         ▄▄███     ▄██████████▄      ▄▄███▄▄        ▄▄███▄▄
  ██████████       ▄██████     ▀███████████    ▄█████████▄    ▄█████████▄
  ████            ████▀               ▄███     ███▀   ████   ▄███▀   ▀███
  ███▄▄▄▄▄       ████▄▄▄▄            ▄███▀     ████▄▄▄████   ████     ███▀
  █████████▄     ██████████          ████       █████████     █████▄█████
        ▀████   ████▀▀ ▀████        ████       ████▀▀▀████     ▀█████████
         ▄███   ████     ███▀      ▄███       ████     ███▄         ▄███
 ▄██▄▄▄▄▄███▀    ████▄▄▄████      ▄███▀       ▀███▄▄▄▄████      ▄▄▄████▀
 ▀█████████▀      ▀███████▀       ███▀         ▀████████▀      ██████▀
     ▀▀▀▀           ▀▀▀▀           ▀▀             ▀▀▀▀          ▀▀▀

# &!?.,:
     ▄████▄▄        ▄██▄          ▄▄████▄▄
   ▄████████▄       ████         ██████████
   ████  ████       ████        ████    ████                           ▄▄
   ▀███▄████▀       ████         ▀▀   ▄████                           ████
   ▄██████▀  ▄▄▄    ████            ▄████▀                            ▀▀▀▀
  █████████▄▄███    ████            ████
 ████▀  ▀███████                     ▀▀
 ▀███▄▄▄▄▄█████▄     ▄▄             ▄▄▄        ▄▄          ▄██▄        ▄▄
  ▀█████████▀████   ████            ████      ████         ███▀       ████
     ▀▀▀▀▀    ▀▀     ▀▀              ▀▀        ▀▀         ████         ▀▀
                                                           ▀▀

# -+'’♥❤
                              ▄██         ▄██          ▄▄███▄▄ ▄▄███▄▄       ▄▄███▄▄ ▄▄███▄▄
                   ▄          ███         ███         █████████████████     █████████████████
                  ███        ████        ████        ████   ▀███▀   ████   ████   ▀███▀   ████
                  ███        ▀▀▀▀        ▀▀▀▀        ▀███    ▀█▀    ████   ▀███    ▀█▀    ████
 ▄▄▄▄▄▄▄▄▄   ▄████████████                            ████         ████     ████         ████
 ▀████████    ▀▀▀▀███▀▀▀▀▀                             ████▄     ▄████▀      ████▄     ▄████▀
                  ███                                   ▀████▄ ▄████▀         ▀████▄ ▄████▀
                  ███                                     ▀███████▀             ▀███████▀
                                                            ▀████                 ▀████
                                                             ▀▀▀                   ▀▀▀

# ÀÁÂÃĀ
     ▄██▄               ▄▄██            ▄██▄▄           ▄█▄▄ ▄▄▄
      ▀████            ███▀▀          ▄███▀███         ████████▀        ████████
         ▀              ▀              ▀▀   ▀▀              ▀
      ▄███             ▄███             ▄███             ▄███             ▄███
     ▄█████           ▄█████           ▄█████           ▄█████           ▄█████
     ██████▄          ██████▄          ██████▄          ██████▄          ██████▄
    ▄███▀███         ▄███▀███         ▄███▀███         ▄███▀███         ▄███▀███
    ███▀ ████        ███▀ ████        ███▀ ████        ███▀ ████        ███▀ ████
   ████▄▄▄███▄      ████▄▄▄███▄      ████▄▄▄███▄      ████▄▄▄███▄      ████▄▄▄███▄
  ▄███████████     ▄███████████     ▄███████████     ▄███████████     ▄███████████
  ███▀▀▀▀▀▀████    ███▀▀▀▀▀▀████    ███▀▀▀▀▀▀████    ███▀▀▀▀▀▀████    ███▀▀▀▀▀▀████
 ████      ▀███   ████      ▀███   ████      ▀███   ████      ▀███   ████      ▀███
  ▀▀        ▀▀▀    ▀▀        ▀▀▀    ▀▀        ▀▀▀    ▀▀        ▀▀▀    ▀▀        ▀▀▀

# ĂŻÄÅČ
                                                         ▄
    ███  ▄██           ▄▄            ▄▄   ▄▄          ▄█████▄         ██▄▄▄███
     ██████▀           ███          ███   ██         ███  ███          ▀████▀
       ▀▀▀                                            ██████▀            ▀
      ▄███         ███████████        ▄███             ████            ▄▄███▄▄▄
     ▄█████        ███████████       ▄█████           ▄█████         ▄██████████
     ██████▄             ████        ██████▄          ██████▄       ████▀    ▀▀▀
    ▄███▀███           ▄████        ▄███▀███         ▄███▀███      ▄███
    ███▀ ████         ▄███▀         ███▀ ████        ███▀ ████     ████
   ████▄▄▄███▄       ▄███▀         ████▄▄▄███▄      ████▄▄▄███▄    ████
  ▄███████████      ▄███▀         ▄███████████     ▄███████████     ███▄
  ███▀▀▀▀▀▀████    █████▄▄▄▄▄▄    ███▀▀▀▀▀▀████    ███▀▀▀▀▀▀████    ▀████▄▄▄▄███
 ████      ▀███   ████████████   ████      ▀███   ████      ▀███      ▀████████▀
  ▀▀        ▀▀▀    ▀▀▀▀▀▀▀▀▀▀▀    ▀▀        ▀▀▀    ▀▀        ▀▀▀         ▀▀▀

# ÇĘ
     ▄▄███▄▄▄    ▄█████████▄
   ▄██████████   ██████████▀
  ████▀    ▀▀▀   ████
 ▄███            ████
 ████            ██████████
 ████            ████▀▀▀▀▀▀
  ███▄           ████
  ▀████▄▄▄▄███   ████▄▄▄▄▄▄
    ▀████████▀   ███████████
       ▀██        ▀▀▀▀▀▀███▀
      ▄████             ████▄
     ▀▀▀▀                 ▀▀▀

# ĐÐƠƯ
                                                       ██▄                 ▄██
    ▄██████▄▄          ▄██████▄▄           ▄▄███▄▄    ▄██    ▄██▄      ██▄ ███
    ██████████▄        ██████████▄       ▄█████████▄▄███▀    ████      ██████
    ████   ▀████       ████   ▀████     ████▀   ▀████▀▀      ████      ███▀▀
    ████     ████      ████     ████   ▄███      ▀███        ████      ███
 ▄█████████  ▀███   ▄█████████  ▀███   ████       ████       ████      ███
  ▀▀████▀▀▀  ████    ▀▀████▀▀▀  ████   ████       ███▀       ████      ███
    ████    ▄███▀      ████    ▄███▀    ███▄     ████        ████     ████
    ████▄▄▄████▀       ████▄▄▄████▀     ▀████▄▄▄████▀         ████▄▄▄████▀
    █████████▀         █████████▀         ▀███████▀            ▀███████▀▀
     ▀▀▀▀▀▀             ▀▀▀▀▀▀               ▀▀▀                  ▀▀▀▀

# ẢỈẠȘȚ
     ▄▄▄█▄▄        ▄▄▄▄▄▄
     ▀█▀▀███       ██▀▀██▄
       ▄███▀         ████▀
       ███           ██▀
        ▀            ▀▀
      ▄███          ▄██▄           ▄███           ▄▄███▄▄     ▄████████████
     ▄█████         ████          ▄█████        ▄█████████▄   ▀████████████
     ██████▄        ████          ██████▄       ███▀   ▀▀▀         ████
    ▄███▀███        ████         ▄███▀███       ███▄▄              ████
    ███▀ ████       ████         ███▀ ████      ▀███████▄          ████
   ████▄▄▄███▄      ████        ████▄▄▄███▄        ▀▀▀████▄        ████
  ▄███████████      ████       ▄███████████            ▀███        ████
  ███▀▀▀▀▀▀████     ████       ███▀▀▀▀▀▀████   ▄███▄▄▄▄████        ████
 ████      ▀███     ████      ████      ▀███    ▀████████▀         ████
  ▀▀        ▀▀▀      ▀▀        ▀▀        ▀▀▀       ▀▀▀▀             ▀▀
                                    ▄█▄             ▄█▄             ▄█▄
                                    ██▀             ███            ▄███
                                                   ███            ▄██▀
