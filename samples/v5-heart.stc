STC‰×|ù-…éP¶ÂÌø½da¥Å#•–Ð>Ôž^~j˜GŒ,€jÝÑz-†